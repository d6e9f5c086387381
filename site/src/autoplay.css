button.ticket {
  position: fixed;
  right: calc(var(--border-width) + 14px);
  bottom: 12px;
  z-index: 2;
  width: var(--play-width);
  padding: 0;
  font-size: var(--play-font);
}

@media (orientation: portrait), (max-width: 600px) and (min-height: 480px) {
  button.ticket {
    inset: 14px auto auto calc(var(--border-width) + 8px);
    gap: 0;
    border-radius: 50%;
  }

  span { font-size: 0; }
}
