/* An act begins as its top passes the cue. The extra room at the two ends adds up to one window. */
.act {
  --cue: 62svh;
  height: var(--length);
}

.act:first-child { height: calc(var(--length) + var(--cue)); padding-top: 24svh; }
.act:last-child { height: calc(var(--length) + 100svh - var(--cue)); }

/* A headline has to fit its act, or the next would lie over it. Where the act is short, the wood
   type and the medallion give way, since they're all that can shrink. */
.headline {
  position: sticky;
  top: calc(50svh - 12em);
  display: flex;
  flex-direction: column;
  align-items: center;
  gap: 0.6em;
  max-height: calc(100% - 1.2em);
  margin-bottom: 1.2em;
  padding-block: 1em 0;
  text-align: center;
}

h2, h2 span, h2 :global(.wood-type), .medallion { min-height: 0; }

/* In the shortest acts the small print shrinks a little too, to leave them some room. */
.act + .act .headline { font-size: min(1em, var(--length) / 24); }

.headline::before {
  content: "★ ★ ★" / "";
  color: var(--gold);
  line-height: 1;
}

.billing { font-size: 0.85em; }

h2, h2 span { display: flex; flex-direction: column; }

h2 {
  --type-height: 6.4em;
  gap: 0.3em;
  width: 100%;
  margin: 0;
  font-size: inherit;
}

h2 span:last-child { color: var(--gold); }

.medallion { width: 8em; margin-bottom: -1.7em; }
.disc { fill: var(--gold); stroke: var(--ink); stroke-width: 2.4; }

.lights {
  fill: none;
  stroke: var(--cream);
  stroke-width: 4;
  stroke-linecap: round;
  stroke-dasharray: 0 10.82;
}

.price {
  padding: 0.3em 1.5em;
  color: var(--ink);
  background: var(--cream);
  clip-path: polygon(0 0, 100% 0, calc(100% - 0.7em) 50%, 100% 100%, 0 100%, 0.7em 50%);
  font-size: 0.92em;
  font-weight: 700;
  text-transform: uppercase;
  white-space: nowrap;
}

/* Only a visitor's price can be too many words for one row. */
.price.dear { white-space: normal; line-height: 1.2; }

.boast {
  font-size: 1.15em;
  font-style: italic;
  line-height: 1.25;
  text-wrap: balance;
}

/* A feat is printed in reverse, on a slip that's pasted over the poster. */
.feat {
  padding: 1.3em 1.1em 1.5em;
  color: var(--ink);
  background: var(--gold);
  outline: 4px double var(--deep-red);
  outline-offset: -0.55em;
  box-shadow: 0.25em 0.3em 0 #2e0d0e99;
  rotate: -1.2deg;
}

.feat::before { color: var(--red); }
.feat h2 { --type-shade: var(--cream); color: var(--teal); }
.feat h2 span:last-child { color: var(--red); }

/* app.css says which windows are stacked. */
@container stacked (width > 0) {
  .act { --cue: 80svh; }
  .act:first-child { padding-top: 71svh; }
  .headline { top: 71svh; gap: 0.35em; padding-block: 0.9em; }
  .headline::before, .medallion { display: none; }
  h2 { --type-height: 3.3em; gap: 0.1em; }
  h2:has(> :nth-child(3)) { --type-height: 2.6em; }
  .boast { font-size: 1.05em; }
}
