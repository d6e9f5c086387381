@import "stet/look";

/* These are the colours and the shared parts. src/app.css has the layouts, and Play's lane. */

@palette { color: #a8171c }

:root {
  --red: #a8171c;
  --deep-red: #7a0e15;
  --gold: #f4bd45;
  --cream: #fcefcf;
  --ink: #2e0d0e;
  --teal: #17636a;
  --font-sans: Georgia, "Liberation Serif", "Times New Roman", serif;
  --font-heading: var(--font-sans);
  --font-ring: "Times New Roman", "Liberation Serif", serif;
  --border-width: clamp(8px, 1.8vw, 30px);
}

html, body { background: var(--deep-red); }

p { margin: 0; }

/* A string of bulbs runs down each edge, so the poster is seen to move even while the ring stays. */
.poster {
  --bulbs: radial-gradient(circle closest-side, #fffbe6 34%, var(--gold) 38% 56%, transparent 60%);
  --bulb-size: var(--border-width) calc(var(--border-width) * 1.7);
  padding-inline: var(--border-width);
  color: var(--cream);
  background:
    var(--bulbs) left top / var(--bulb-size) repeat-y,
    var(--bulbs) right top / var(--bulb-size) repeat-y,
    var(--ink);
  overflow-anchor: none;
}

.poster > * {
  border-inline: 3px solid var(--gold);
  background-color: var(--red);
}

.sunburst {
  container-type: inline-size;
  border-block: 8px double var(--gold);
  background-image:
    radial-gradient(ellipse at 50% 60%, #f2703844, transparent 45%, #3a050b99),
    repeating-conic-gradient(from 3deg at 50% 62%, transparent 0 6deg, #6d0a1255 6.1deg 11.9deg, transparent 12deg);
}

/* What this holds is centred, unless that would take it into Play's lane. */
.clear-of-play {
  display: grid;
  grid-template-columns: minmax(var(--left-lane), 1fr) minmax(0, auto) minmax(var(--right-lane), 1fr);
  width: 100%;
}

.clear-of-play > * { grid-column: 2; }

/* This is the small print between the lines of wood type. */
.billing {
  font-size: clamp(0.78rem, 2.1svh, 1.4rem);
  font-weight: 700;
  line-height: 1.25;
  letter-spacing: 0.14em;
  text-transform: uppercase;
  text-wrap: balance;
}

.ticket {
  height: auto;
  min-height: 44px;
  padding: 0.5em 1.1em;
  border: 2px solid var(--ink);
  border-radius: 4px;
  color: var(--ink);
  background: var(--gold);
  box-shadow: 3px 3px 0 var(--ink);
  /* Its words may wrap, and the longest then needs 9em. */
  font-size: min(var(--ticket-font, 0.95rem), var(--clear-width) / 9);
  font-weight: 700;
  line-height: 1.15;
  letter-spacing: 0.08em;
  text-transform: uppercase;
  white-space: normal;
}

.ticket:hover { background: var(--cream); }
.ticket:focus-visible { outline: 3px solid var(--cream); outline-offset: 3px; }
