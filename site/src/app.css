/* The playbill scrolls by on the left, while the ring and the bill stay pinned beside it. */
#show {
  --ring-width: min(49vw, 84svh);
  --bill-width: min(19.5vw, 36svh);
  --playbill-width: min(21vw, 42svh);
  --gutter: calc((100% - var(--ring-width) - var(--bill-width) - var(--playbill-width)) / 4);
  outline: none;
  background-image:
    linear-gradient(to right, #3a050b66, transparent 20% 80%, #3a050b66),
    repeating-conic-gradient(from 30deg, #6d0a1230 0 120deg, transparent 0 180deg);
  background-size: auto, 60px 104px;
}

#pinned {
  position: sticky;
  top: 0;
  display: flex;
  align-items: center;
  justify-content: end;
  height: 100svh;
  pointer-events: none;
}

.ring {
  width: var(--ring-width);
  margin-right: var(--gutter);
}

/* The longest bills are about 42em high, and have to clear the Play button. */
.bill {
  width: var(--bill-width);
  margin: 0 var(--gutter) 48px 0;
  font-size: min(var(--bill-width) / 16, (100svh - 80px) / 42);
}

.playbill {
  width: var(--playbill-width);
  margin: -100svh 0 0 calc(var(--gutter) - 4px);
  font-size: calc(var(--playbill-width) / 16);
}

@media (orientation: landscape) and (max-height: 500px) {
  #show {
    --ring-width: min(42vw, 82svh);
    --bill-width: 25vw;
    --playbill-width: min(22vw, 54svh);
  }

  .bill { font-size: calc(var(--bill-width) / 16); }
}

/* On an upright screen, the ring and the bill are stacked, and the playbill slides up behind them. */
@media (orientation: portrait) {
  #show {
    --ring-width: min(89vw, 45svh);
    --bill-width: var(--ring-width);
    --playbill-width: var(--ring-width);
  }

  #pinned {
    z-index: 1;
    flex-direction: column;
    justify-content: space-evenly;
    padding-bottom: 30svh;
    background: linear-gradient(var(--deep-red) calc(70svh - 3px), var(--gold) 0 70svh, transparent 0);
  }

  .ring, .bill { margin: 0; }
  .bill, .playbill { font-size: min(1.85svh, 4.2vw); }
  .playbill { margin-inline: auto; }
}
