#!/usr/bin/env node
// Checks that the seeds' longest bills can be read beside the ring, in windows of every shape.
import { withTab } from "./lib/browser.mjs"
import { checkWindows, everySize } from "./lib/layout.mjs"

// The second has the longest ware and the longest number.
const bills = [
  ["19458", 19, [[512, 510], [480, 320], [280, 480]]],
  ["-9223372036853611392", 19, everySize],
]

await withTab(tab => checkWindows(tab, bills), { isForPhotographs: false })
