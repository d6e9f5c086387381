.masthead {
  display: grid;
  grid-template-columns: minmax(0, 1fr);
  place-content: center;
  justify-items: center;
  gap: 1.6svh;
  min-height: 100svh;
  padding: 3svh 4vw;
  text-align: center;
}

h1 {
  width: min(100%, 124svh, 180svh - 300px);
  margin: 0;
}

h1 span { display: block; }

.first-line {
  width: 74%;
  margin: 0 auto -2.4%;
}

.second-line { color: var(--gold); }

.promise {
  font-size: clamp(1rem, min(4.4vw, 3.6svh), 2.4rem);
  color: var(--gold);
}

.rates {
  font-size: clamp(0.95rem, 2.3svh, 1.5rem);
  font-style: italic;
  text-wrap: balance;
}

/* The buttons wrap their words to share one row, so that neither is pushed off the first screen.
   They take a row each only if their longest words won't fit side by side. */
.row { justify-content: center; gap: min(1rem, 3vw); }

.row :global(.ticket) {
  --ticket-font: clamp(0.65rem, 2.9vw, 0.95rem);
  flex: 1 1 min-content;
  max-width: max-content;
  padding: 0.2em min(1.1em, 2vw);
}

.row :global(.ticket:last-child) { flex-grow: 2; }

.apology {
  padding: 0.4em 1em;
  border: 2px solid var(--ink);
  color: var(--ink);
  background: var(--cream);
  font-weight: 700;
  text-wrap: balance;
}

.high-wire {
  width: min(100%, 98svh, 142svh - 236px);
  margin-top: -2.5%;
  overflow: visible;
}

.halo { fill: var(--gold); stroke: var(--ink); stroke-width: 3; }

.halo-lights {
  fill: none;
  stroke: var(--cream);
  stroke-width: 6;
  stroke-linecap: round;
  stroke-dasharray: 0 17.28;
}

.wire { fill: none; stroke: var(--ink); stroke-width: 4; }

@media (prefers-reduced-motion: no-preference) {
  .balancing {
    transform-origin: -22px 185px;
    animation: balance 1.6s ease-in-out infinite alternate;
  }
}

@keyframes balance {
  from { rotate: -9deg; }
  to { rotate: 3deg; }
}

@media (orientation: portrait) {
  .masthead { gap: 3svh; overflow: clip; }
  .first-line { width: 96%; }
  .high-wire { width: 112%; margin-block: 1svh; }
}

/* Where Play is at the top, the notice starts a button's width further in. That's a little wider than
   Play's lane, which narrows as the title's padding grows. */
@container stacked (width > 0) {
  .apology { margin-left: calc(var(--play-width) + 2px); padding-inline: 0.5em; }
}
