/* The playbill scrolls by on the left, while the ring and the bill stay pinned beside it. */
#show {
  /* The bill needs 16em across, and in a narrow window the ring gives way to it. */
  --least-bill-width: calc(16 * var(--least-writing));
  --room-for-ring: calc(100% - var(--bill-width) - var(--playbill-width) - 24px);
  --ring-width: min(49vw, 84svh, var(--room-for-ring));
  --bill-width: max(var(--least-bill-width), min(19.5vw, 36svh));
  --playbill-width: min(21vw, 42svh);
  --gutter: calc((100% - var(--ring-width) - var(--bill-width) - var(--playbill-width)) / 4);
  outline: none;
  background-image:
    linear-gradient(to right, #3a050b66, transparent 20% 80%, #3a050b66),
    repeating-conic-gradient(from 30deg, #6d0a1230 0 120deg, transparent 0 180deg);
  background-size: auto, 60px 104px;
}

#pinned {
  position: sticky;
  top: 0;
  display: flex;
  align-items: center;
  justify-content: end;
  height: 100svh;
  pointer-events: none;
}

.ring {
  width: var(--ring-width);
  margin-right: var(--gutter);
}

/* A bill of 19 lines is about 43em high and one of 27 is 56em. It has to clear the Play button. */
.bill {
  --ems-high: 43;
  width: var(--bill-width);
  margin: 0 var(--gutter) 56px 0;
  font-size: min(var(--bill-width) / 16, (100svh - 80px) / var(--ems-high));
}

.bill.long { --ems-high: 56; }

.playbill {
  width: var(--playbill-width);
  margin: -100svh 0 0 calc(var(--gutter) - 4px);
  font-size: calc(var(--playbill-width) / 16);
}

/* A long bill is folded in these windows, so its height doesn't limit its writing. */
@media (orientation: landscape) and (min-width: 601px) and (max-height: 649px) {
  .bill.long { --room-for-stamp: 19px; font-size: calc(var(--bill-width) / 16); }
}

@media (orientation: landscape) and (max-height: 520px) {
  #show {
    --ring-width: min(42vw, 82svh, var(--room-for-ring));
    --bill-width: clamp(var(--least-bill-width), 25vw, 140svh);
    --playbill-width: min(22vw, 54svh, 33vw - 6.5 * var(--least-writing));
    --room-for-stamp: 19px;
  }

  .bill { font-size: calc(var(--bill-width) / 16); }
}

/* In an upright or small squarish window, the ring and the bill are stacked, and the playbill slides
   up behind them. style.css, autoplay.css and playbill.css have the same query. */
@media (orientation: portrait), (max-width: 600px) and (min-height: 480px) {
  #show {
    --ring-width: min(89vw, 45svh, 62svh - 8.8 * var(--least-writing), 100% - 8px);
    --bill-width: var(--ring-width);
    --playbill-width: var(--ring-width);
    /* This bill is wide enough for the stamp to go beside its last line, and not below. */
    --room-for-stamp: 0.3em;
  }

  #pinned {
    z-index: 1;
    flex-direction: column;
    justify-content: space-evenly;
    padding-bottom: 30svh;
    background: linear-gradient(var(--deep-red) calc(70svh - 3px), var(--gold) 0 70svh, transparent 0);
  }

  .ring, .bill { margin: 0; }
  .bill, .playbill { font-size: min(1.85svh, 4.2vw); }
  .playbill { margin-inline: auto; }
}
