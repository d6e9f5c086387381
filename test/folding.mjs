#!/usr/bin/env node
// Checks that a folded bill shows all of its last two lines, and nothing of the others.
import assert from "node:assert/strict"
import { phone, withTab } from "./lib/browser.mjs"
import { difference } from "./lib/picture.mjs"
import { report } from "./lib/report.mjs"
import { scrollTo } from "./lib/stops.mjs"

const writingOn = lines => `.bill .entry:nth-child(${lines}) .handwriting`

// Everything else is hidden, since Chromium may smooth an edge differently in two photographs.
async function leavesInk(tab, writing) {
  const picture = await tab.photographWithout(`body :not(${writing}, ${writing} *)`)
  const [{ box: paper }] = await tab.find(".bill .paper", "ol")
  return difference(picture, await tab.photographWithout("body *"))(paper) > 0
}

// Says whether each letter has ink at its very top and its very bottom.
async function isWhole(tab, writing) {
  const inkIn = difference(await tab.photograph(), await tab.photographWithout(writing))
  const hasInkAt = (box, y) => inkIn({ ...box, y: y - 1, height: 2 }) > 0
  const letters = (await tab.find(writing, "path"))
    .flatMap(({ parts }) => parts)
    .filter(box => box.width > 0)
  assert(letters.length > 0, "the bill is blank")
  return letters.every(box => hasInkAt(box, box.y) && hasInkAt(box, box.y + box.height))
}

// These are seed 77's prices, then the call for the matches, and then back to the trembling.
const stops = [
  ...Array.from({ length: 16 }, (_, line) => ({ line, past: 46 })),
  { line: 16, past: 99 },
  { line: 16, past: -50 },
]
const sidewaysPhone = { ...phone, width: 480, height: 320 }

await withTab(async tab => {
  for (const [device, someStops] of [[phone, stops], [sidewaysPhone, stops.slice(-4)]]) {
    await tab.open(77, device)
    await tab.addStyles(".handwriting { visibility: visible }")
    for (const stop of someStops) {
      await scrollTo(tab, stop)
      const where = `${stop.past} past line ${stop.line}, ${device.width} wide`
      const folded = Math.max(0, (await tab.find(".bill .entry", "svg")).length - 2)
      if (await leavesInk(tab, writingOn(`-n + ${folded}`))) report(where, "stray ink")
      if (!await isWhole(tab, writingOn(`n + ${folded + 1}`))) report(where, "a cut letter")
    }
  }
})
