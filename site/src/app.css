/* The poster's layouts. Each breakpoint is written once, in the @media rules at the end of this file.

   Those set --layout to the words that apply, and the parts of the poster take them as their container
   names. So another sheet styles a layout by its name, as in `@container folded (width > 0)`, whose
   size is there only because a query needs one. In a roomy window, --layout isn't set.

   folded:  the bill by the ring shows two lines, and there's a whole one at the foot of the poster.
   stacked: the bill is below the ring, and Play is at the top. */
.bill, .playbill { container: var(--layout) / inline-size; }
:global(.sunburst) { container-name: var(--layout); }

.poster {
  /* Nothing on the bill is under 10px. The extra is because a drawing's size is rounded down. */
  --least-writing: 10.1px;
  /* Play grows with the browser's font only as far as there's room beside the ring. */
  --play-font: min(0.95rem, max(15.2px, 3vw));
  --play-width: calc(7.4 * var(--play-font));
  /* It stays in its corner while the title and the encore scroll by. So it needs a lane at one side
     of them, besides their padding of 4vw. */
  --left-lane: 0px;
  --right-lane: calc(var(--play-width) + 18px - 4vw);
  --clear-width: calc(100cqw - var(--left-lane) - var(--right-lane));
}

#show :global(.play) {
  position: fixed;
  right: calc(var(--border-width) + 14px);
  bottom: 12px;
  z-index: 2;
  width: var(--play-width);
  padding: 0;
  font-size: var(--play-font);
}

/* The playbill scrolls by on the left, while the ring and the bill stay pinned beside it. */
#show {
  /* The bill needs 16em across, and in a narrow window the ring gives way to it. */
  --least-bill-width: calc(16 * var(--least-writing));
  --room-for-ring: calc(100% - var(--bill-width) - var(--playbill-width) - 24px);
  --ring-width: min(49vw, 84svh, var(--room-for-ring));
  --bill-width: max(var(--least-bill-width), min(19.5vw, 36svh));
  --playbill-width: min(21vw, 42svh);
  --gutter: calc((100% - var(--ring-width) - var(--bill-width) - var(--playbill-width)) / 4);
  /* A folded bill leaves this much below its total. */
  --room-for-stamp: 19px;
  outline: none;
  background-image:
    linear-gradient(to right, #3a050b66, transparent 20% 80%, #3a050b66),
    repeating-conic-gradient(from 30deg, #6d0a1230 0 120deg, transparent 0 180deg);
  background-size: auto, 60px 104px;
}

#pinned {
  position: sticky;
  top: 0;
  display: flex;
  align-items: center;
  justify-content: end;
  height: 100svh;
  pointer-events: none;
}

.ring {
  width: var(--ring-width);
  margin-right: var(--gutter);
}

/* A bill of 19 lines is about 43em high and one of 27 is 56em. It has to clear the Play button. */
.bill {
  --ems-high: 43;
  width: var(--bill-width);
  margin: 0 var(--gutter) 56px 0;
  font-size: min(var(--bill-width) / 16, (100svh - 80px) / var(--ems-high));
}

.long-bill .bill { --ems-high: 56; }

.playbill {
  width: var(--playbill-width);
  margin: -100svh 0 0 calc(var(--gutter) - 4px);
  font-size: calc(var(--playbill-width) / 16);
}

/* These windows are too small for 10px writing, so the bill shrinks with the rest of the poster. */
@media (width < 280px), (width < 480px) and (height < 480px) {
  .poster { --least-writing: 0px; }
}

/* A long bill folds sooner than the rest. Once it's folded, its height doesn't limit its writing.
   The :where lets the stacked layout override that. */
@media (max-height: 649px) {
  .long-bill { --layout: folded; }
  :where(.long-bill) .bill { font-size: calc(var(--bill-width) / 16); }
}

/* In a low window every bill folds, and so can be wider. */
@media (orientation: landscape) and (max-height: 520px) {
  .poster { --layout: folded; }

  #show {
    --ring-width: min(42vw, 82svh, var(--room-for-ring));
    --bill-width: clamp(var(--least-bill-width), 25vw, 140svh);
    /* The bill can't go on narrowing with the window, so the playbill gives way as well as the ring.
       The 6.5 isn't a measure of anything. It makes this fall below 22vw at about 600px wide, and
       leaves the playbill 93px at 480. A larger one would give the ring more. */
    --playbill-when-narrow: calc(33vw - 6.5 * var(--least-writing));
    --playbill-width: min(22vw, 54svh, var(--playbill-when-narrow));
  }

  .bill { font-size: calc(var(--bill-width) / 16); }
}

/* In an upright or small squarish window, the ring and the bill are stacked, and the playbill slides
   up behind them. This overrides the two layouts above. */
@media (orientation: portrait), (max-width: 600px) and (min-height: 480px) {
  .poster {
    --layout: stacked folded;
    --play-width: 44px;
    --left-lane: calc(var(--play-width) + 10px - 4vw);
    --right-lane: 0px;
  }

  #show :global(.play) {
    inset: 14px auto auto calc(var(--border-width) + 8px);
    gap: 0;
    border-radius: 50%;
  }

  #show :global(.play span) { font-size: 0; }

  #show {
    /* The ring has to fit in 70svh with a folded bill of 7.5em and three gaps of 0.8em, even when
       the writing is at its least. It's 8/9 as wide as it's high, so those become 62svh and 8.8em. */
    --ring-above-bill: calc(62svh - 8.8 * var(--least-writing));
    --ring-width: min(89vw, 45svh, var(--ring-above-bill), 100% - 8px);
    --bill-width: var(--ring-width);
    --playbill-width: var(--ring-width);
    /* This bill is wide enough for the stamp to go beside its last line, and not below. */
    --room-for-stamp: 0.3em;
  }

  #pinned {
    z-index: 1;
    flex-direction: column;
    justify-content: space-evenly;
    padding-bottom: 30svh;
    background: linear-gradient(var(--deep-red) calc(70svh - 3px), var(--gold) 0 70svh, transparent 0);
  }

  .ring, .bill { margin: 0; }
  .bill, .playbill { font-size: min(1.85svh, 4.2vw); }
  .playbill { margin-inline: auto; }
}
