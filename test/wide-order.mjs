#!/usr/bin/env node
// Checks that the widest name is clear of the stamp and the figures, even on the last line but one.
import { withTab } from "./lib/browser.mjs"
import { checkWindows, everySize } from "./lib/layout.mjs"

const bills = [[{ order: `${"m".repeat(17)}y.19.11` }, 2, everySize]]

await withTab(tab => checkWindows(tab, bills), { isForPhotographs: false })
