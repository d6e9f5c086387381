.encore {
  display: grid;
  grid-template-columns: minmax(0, 1fr);
  justify-items: center;
  gap: 1.4rem;
  padding: 64px 4vw 80px;
  text-align: center;
}

h2 {
  width: min(100%, 34rem);
  margin: 0;
  color: var(--gold);
}

.notice {
  max-width: 34em;
  font-size: 1.25rem;
  font-style: italic;
  text-wrap: balance;
}

/* The buttons wrap soon enough to stay centred, as long as the widest has room. */
.row {
  justify-content: center;
  gap: 16px;
  max-width: max(15.5rem, 2 * var(--clear-width) - 100cqw);
}

.row :global(.ticket) { flex: 0 1 auto; }

/* On a small screen, this is the first sight of the bill unfolded. It's centred unless that would
   take it under Play. It hangs askew, so the longest leans out by 0.6em. */
.receipt {
  --spare: calc(100% - 16em);
  display: none;
  justify-self: start;
  width: 16em;
  margin-left: clamp(var(--left-lane) + 0.6em, var(--spare) / 2, var(--spare) - var(--right-lane) - 0.6em);
  font-size: min(1.05rem, var(--clear-width) / 17.2);
}

@container folded (width > 0) {
  .receipt { display: block; }
}
