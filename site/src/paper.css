.paper {
  --rule: #b5413a;
  position: relative;
  padding: 1em 0.55em max(1.2em, 24px);
  color: #4a2a1c;
  background: linear-gradient(172deg, #fdf6e0, #f8edcf 49%, #efe1bd 50%, #fbf3da 52%, #f5e7c4);
  box-shadow: inset 0 0 1.6em #c59a4a55, 0.3em 0.4em 0 #2e0d0e99;
  rotate: 1.2deg;
  font-size: max(1em, var(--least-writing));
  line-height: 1.2;
}

/* This is the drawing pin that holds the bill to the poster. */
.paper::before {
  content: "";
  position: absolute;
  top: -0.4em;
  left: calc(50% - 0.5em);
  width: 1em;
  height: 1em;
  border: 2px solid var(--ink);
  border-radius: 50%;
  background: var(--gold);
}

header { text-align: center; }
.shop { font-size: 1.6em; font-weight: 700; letter-spacing: 0.08em; text-transform: uppercase; }
.trade { font-style: italic; }
.trade, .customer { font-size: max(0.85em, var(--least-writing)); }

.customer {
  display: flex;
  flex-wrap: wrap;
  align-items: end;
  gap: 0 0.5em;
  margin: 0.7em 0.2em 0.5em;
}

.serial { margin-left: auto; }

ol, li { margin: 0; padding: 0; list-style: none; }

.ruled {
  display: grid;
  grid-template-columns: minmax(0, 1fr) 1.2em 1.7em 1.7em;
  height: 1.6em;
  border-bottom: 1px solid #6f93b055;
}

.ruled > span { display: flex; align-items: end; }
.ruled > span + span { justify-content: center; border-left: 1px solid var(--rule); }

/* A tall letter leans this far past the end of its word. */
.entry > span:first-child { padding-right: 0.25em; }

/* The grocer rules off a visitor's order just below the printed line. */
.entry { position: relative; }

hr {
  position: absolute;
  top: 100%;
  left: 0;
  margin: 0;
  border: 0;
  border-top: 2px solid #1d2a5c;
}

.heads {
  border-top: 3px double var(--rule);
  border-bottom-color: var(--rule);
  font-style: italic;
}

.total {
  --pen: #8f1218;
  height: 2.2em;
  border-top: 1px solid var(--rule);
  border-bottom: 4px double var(--rule);
}

.total > span { align-items: center; font-size: 1.1em; }

/* It's placed from the right, to clear the money columns however wide the paper is. */
.stamp {
  position: absolute;
  bottom: 0.25em;
  right: 3.9em;
  padding: 0.05em 0.3em 0.15em;
  border: 4px double;
  border-radius: 0.2em;
  color: var(--teal);
  font-size: 1.45em;
  font-weight: 700;
  line-height: 1;
  text-align: center;
  text-transform: uppercase;
  rotate: -11deg;
}

.stamp small {
  display: block;
  color: inherit;
  font-family: var(--font-ring);
  font-size: max(0.32em, var(--least-writing));
  text-transform: none;
}

@media (prefers-reduced-motion: no-preference) {
  .stamp { animation: stamp 180ms ease-in; }
}

/* It comes from the lower left, so as never to reach the figures or widen the page. */
@keyframes stamp {
  from { scale: 3; translate: -115% 100%; opacity: 0; }
}

/* Where there's no room for the whole bill, the one by the ring is folded to its last two lines.
   app.css says where that is. */
@container folded (width > 0) {
  .folding { padding: 0.2em 0.8em var(--room-for-stamp); rotate: 0.4deg; }
  .folding header, .folding .blank { display: none; }
  .folding .entry { flex: none; }
  .folding .stamp { right: 5em; bottom: 0.1em; font-size: 1.15em; }

  .folding ol {
    display: flex;
    flex-direction: column;
    justify-content: flex-end;
    height: 3.2em;
  }

  /* Earlier lines are hidden, and not clipped, since a letter's tail hangs into the line below. */
  .folding .earlier { opacity: 0; }
}
