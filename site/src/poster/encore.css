.encore {
  display: grid;
  grid-template-columns: minmax(0, 1fr);
  justify-items: center;
  gap: 1.4rem;
  padding: 4rem 4vw 5rem;
  text-align: center;
}

h2 {
  width: min(100%, 34rem);
  margin: 0;
  color: var(--gold);
}

.notice {
  max-width: 34em;
  font-size: 1.25rem;
  font-style: italic;
  text-wrap: balance;
}

.row { justify-content: center; gap: 1rem; }

/* On a small screen, this is the first sight of the bill unfolded. */
.receipt { display: none; width: min(16em, 100%); font-size: min(1.05rem, 5.25vw); }

@media (orientation: portrait), (max-width: 600px), (max-height: 520px) {
  .receipt { display: block; }
}

@media (max-height: 649px) {
  .receipt.long { display: block; }
}
