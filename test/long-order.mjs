#!/usr/bin/env node
// Checks that a visitor's longest bill can be read beside the ring, in windows of every shape.
import { withTab } from "./lib/browser.mjs"
import { checkWindows, everySize } from "./lib/layout.mjs"

// Without the ten dearest wares, Mrs Pym needs all sixteen others.
const order = "butter tea coffee ham salmon biscuits cheese peaches eggs cocoa"
  .split(" ").map(ware => `${ware}.0.1`).join("_")
const bills = [[{ order }, 27, everySize]]

await withTab(tab => checkWindows(tab, bills), { isForPhotographs: false })
