#!/usr/bin/env node
// Checks that a visitor's longest bill can be read beside the ring, in windows of every shape.
import { withTab } from "./lib/browser.mjs"
import { checkWindows, everySize } from "./lib/layout.mjs"
import { pennyEach } from "./lib/orders.mjs"

// Without the ten dearest wares, Mrs Pym needs all sixteen others.
const dearest = "butter tea coffee ham salmon biscuits cheese peaches eggs cocoa".split(" ")
const bills = [[pennyEach(dearest), 27, everySize]]

await withTab(tab => checkWindows(tab, bills), { isForPhotographs: false })
