#!/usr/bin/env node
// Checks what the spotlight darkens, by comparing photographs with it and without it.
import assert from "node:assert/strict"
import { phone, withTab } from "./lib/browser.mjs"
import { all } from "./lib/in-page.mjs"
import { brightening } from "./lib/picture.mjs"
import { scrollTo } from "./lib/stops.mjs"

const signs = ".scoreboard .column, .grocer text, .stage .customer text"

// Returns a function that gives how many times darker each match is, so far past seed 77's matches.
async function dimmingAt(tab, past) {
  await scrollTo(tab, { line: 16, past })
  const dimmingIn = brightening(await tab.photograph(), await tab.photographWithout(".spotlight"))
  return async selector => (await tab.find(selector, "*")).map(({ box }) => dimmingIn(box))
}

// The edge of a letter may be smoothed a little differently from one photograph to the next.
const isLit = dimming => Math.abs(dimming - 1) < 0.01

await withTab(async tab => {
  await tab.open(77, phone)

  // The last penny is halfway up the ladder.
  const dimmingOf = await dimmingAt(tab, 208)
  const board = await tab.run(() => all(".scoreboard .wood-type").map(figure => figure.ariaLabel))
  assert.deepEqual(board, ["0", "19", "12"])
  assert.equal((await dimmingOf(".stage .shilling text")).filter(it => it > 3).length, 19)
  assert(isLit((await dimmingOf(".stage .penny text")).at(-1)), "the last penny is in the dark")
  assert.deepEqual((await dimmingOf(signs)).map(isLit), Array(6).fill(true))

  // These run from the first fading of the lights, through the ladder, until they come up again.
  for (const past of [70, 80, 90, 99, 101, 140, 260, 300, 319, 324, 332]) {
    const dimmingOf = await dimmingAt(tab, past)
    assert(!(await dimmingOf(".stage .shilling text")).every(isLit), `at ${past}, nothing is dim`)
    assert((await dimmingOf(signs)).every(isLit), `at ${past}, a balloon or the board is dim`)
  }
})
