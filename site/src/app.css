/* The playbill scrolls by on the left, while the ring and the bill stay pinned beside it. */
#show {
  --ring-width: min(49vw, 84svh);
  --bill-width: min(19.5vw, 36svh);
  --playbill-width: min(21vw, 42svh);
  --gutter: calc((100% - var(--ring-width) - var(--bill-width) - var(--playbill-width)) / 4);
  outline: none;
  background-image:
    linear-gradient(to right, #3a050b66, transparent 20% 80%, #3a050b66),
    repeating-conic-gradient(from 30deg, #6d0a1230 0 120deg, transparent 0 180deg);
  background-size: auto, 60px 104px;
}

#pinned {
  position: sticky;
  top: 0;
  display: flex;
  align-items: center;
  justify-content: end;
  height: 100svh;
  pointer-events: none;
}

.ring {
  width: var(--ring-width);
  margin-right: var(--gutter);
}

.bill {
  width: var(--bill-width);
  margin-right: var(--gutter);
  font-size: calc(var(--bill-width) / 16);
}

.playbill {
  width: var(--playbill-width);
  margin: -100svh 0 0 calc(var(--gutter) - 4px);
  font-size: calc(var(--playbill-width) / 16);
}
