.stage {
  display: block;
  width: 100%;
  border-radius: 6px;
  box-shadow: 0 0 0 2px var(--ink), 0 0 0 6px var(--gold), 0 0 0 8px var(--ink);
}
