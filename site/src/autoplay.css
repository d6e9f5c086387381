button {
  position: fixed;
  right: calc(var(--border-width) + 14px);
  bottom: 12px;
  z-index: 2;
  min-width: 7.4em;
}
