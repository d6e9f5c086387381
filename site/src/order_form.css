/* The form is a slip of the grocer's paper. Its lines scroll, while its total and buttons stay. */
dialog.order-form {
  width: min(34rem, 100% - 12px);
  max-width: none;
  max-height: calc(100% - 12px);
  margin: auto;
  padding: 0;
  overflow: auto;
  overscroll-behavior: contain;
  border: 6px double var(--gold);
  border-radius: 4px;
  color: var(--ink);
  background: var(--deep-red);
  font-size: 1rem;
}

dialog.order-form::backdrop {
  overflow: hidden;
  overscroll-behavior: contain;
  background: #2e0d0ecc;
}

form {
  display: flex;
  flex-direction: column;
  gap: 0;
  width: auto;
  max-width: none;
  max-height: calc(100dvh - 24px);
  margin: 0;
  background: var(--cream);
}

#sheet {
  min-height: 44px;
  padding: 0 clamp(6px, 2.5vw, 20px) 0.4em;
  overflow-y: auto;
  overflow-anchor: none;
}

h2 {
  --type-height: min(3rem, 11svh);
  --type-shade: var(--gold);
  margin: 0;
  padding-top: 0.8rem;
  color: var(--red);
}

.terms { margin: 0.4em 0; font-style: italic; text-align: center; text-wrap: balance; }

ol { margin: 0 0 0.3em; padding: 0; border-top: 3px double #b5413a; list-style: none; }

li {
  display: grid;
  grid-template-columns: 1.4em minmax(0, 1fr) auto auto 44px;
  align-items: center;
  gap: 0 0.4em;
  margin: 0;
  padding-block: 0.3em;
  border-bottom: 1px solid #6f93b088;
}

label { display: flex; align-items: center; gap: 0.2em; font-size: 1em; font-style: italic; }

input {
  width: 100%;
  min-width: 0;
  height: 44px;
  padding-inline: 0.3em;
  color: #1d2a5c;
  background: #fffaea;
  font-size: 1em;
}

/* A name is seen whole, even if it's eighteen w's. */
li > input { font-size: min(1em, 2.9vw); }

label input { width: 44px; text-align: center; }
input[aria-invalid="true"] { border: 2px solid var(--red); }

.ghost { height: 44px; color: var(--teal); font-size: 1em; font-weight: 700; }

/* A double tap on a cross mustn't zoom in. */
.remove { width: 44px; padding: 0; touch-action: manipulation; }

/* The tick box is small, so as not to be taken for a price, but its whole label can be tapped. */
.no-meat { width: fit-content; min-height: 44px; gap: 0.5em; padding-inline: 0.5em; font-weight: 700; }
.no-meat input { width: 24px; height: 24px; margin: 0; padding: 0; scroll-margin-block: 10px; }

.faults { grid-column: 2 / -1; }
.fault { color: var(--red); font-size: 0.9em; font-weight: 700; line-height: 1.25; }
.faults .fault { margin-top: 0.25em; }

form > p { padding: 0.3em 0.5em 0; line-height: 1.25; text-align: center; }
.tally { border-top: 4px double #b5413a; font-weight: 700; }

.buttons {
  display: flex;
  justify-content: center;
  gap: 0.6em;
  padding: 0.5em 0.4em 0.7em;
}

.buttons .ticket { flex: 0 1 auto; padding: 0.2em 0.6em; font-size: min(0.95rem, 6.5vw); }
.buttons .ticket:last-child:not(:hover) { background: #fffaea; }
.buttons .ticket:focus-visible { outline-color: var(--teal); }

/* In a narrow window a name has a row to itself. */
@media (width < 480px) {
  li { grid-template-columns: auto auto minmax(0, 1fr) 44px; }
  li > input, .faults { grid-column: 1 / -1; }
  li > input { margin-bottom: 0.25em; font-size: min(1em, 5vw); }
  .line-number { grid-area: 2 / 3; font-size: 0.8em; text-align: right; white-space: nowrap; }
  .line-number::before { content: "Line "; }
}
