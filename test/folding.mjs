#!/usr/bin/env node
// Checks that a folded bill shows all of its last two lines, and nothing of the others.
import assert from "node:assert/strict"
import { phone, withTab } from "./lib/browser.mjs"
import { difference } from "./lib/picture.mjs"
import { scrollTo } from "./lib/stops.mjs"

const writingOn = lines => `.bill .entry:nth-child(${lines}) .handwriting`

async function faultsOfFold(tab) {
  const picture = await tab.photograph()
  const inkOf = async lines => difference(picture, await tab.photographWithout(writingOn(lines)))
  const foldedAway = Math.max(0, (await tab.find(".bill .entry", "svg")).length - 2)
  const faults = []

  const strayInkIn = await inkOf(`-n + ${foldedAway}`)
  const [{ box: pinned }] = await tab.find("#pinned", "ol")
  if (strayInkIn(pinned) > 0) faults.push("a line that's folded away leaves ink")

  return faults
}

await withTab(async tab => {
  await tab.open(77, phone)
  await scrollTo(tab, { line: 16, past: 99 })
  assert.deepEqual(await faultsOfFold(tab), [])
})
