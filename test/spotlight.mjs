#!/usr/bin/env node
// Checks what the spotlight darkens, by comparing photographs with it and without it.
import assert from "node:assert/strict"
import { phone, withTab } from "./lib/browser.mjs"
import { contrast } from "./lib/picture.mjs"
import { scrollTo } from "./lib/stops.mjs"

const signs = ".scoreboard .column, .grocer text, .stage .customer text"

// Returns a function that gives how many times darker each match is, so far past seed 77's matches.
async function dimmingAt(tab, past) {
  await scrollTo(tab, { line: 16, past })
  const dimmingIn = contrast(await tab.photograph(), await tab.photographWithout(".spotlight"))
  return async selector => (await tab.find(selector, "*")).map(({ box }) => dimmingIn(box))
}

// The edge of a letter may be smoothed a little differently from one photograph to the next.
const isLit = dimming => dimming < 1.05

await withTab(async tab => {
  await tab.open(77, phone)

  // The last penny is halfway up the ladder.
  const dimmingOf = await dimmingAt(tab, 208)
  const board = await tab.run(() =>
    [...document.querySelectorAll(".scoreboard .wood-type")].map(figure => figure.ariaLabel))
  assert.deepEqual(board, ["0", "19", "12"])
  assert.equal((await dimmingOf(".stage .shilling text")).filter(it => it > 3).length, 19)
  assert(isLit((await dimmingOf(".stage .penny text")).at(-1)), "the last penny is in the dark")
  assert.deepEqual((await dimmingOf(signs)).map(isLit), Array(6).fill(true))

  // These run from the first fading of the lights, through the ladder, until they come up again.
  for (const past of [70, 80, 90, 99, 101, 140, 260, 300, 319, 324, 332]) {
    const dimmingOf = await dimmingAt(tab, past)
    assert(!(await dimmingOf(".stage .shilling text")).every(isLit), `at ${past}, nothing is dim`)
    assert((await dimmingOf(signs)).every(isLit), `at ${past}, a balloon or the board is dim`)
  }

  // With the lights up, the strongmen tumble in front of the balloon, and no coin is lost behind it.
  for (const past of [480, 490, 500, 510]) {
    await scrollTo(tab, { line: 16, past })
    const changeIn = contrast(await tab.photograph(), await tab.photographWithout(".grocer"))
    for (const { box } of await tab.find(".stage .shilling text", "*")) {
      const middle = { x: box.x + box.width / 2, y: box.y + box.height / 2, width: 4, height: 4 }
      assert(isLit(changeIn(middle)), `at ${past}, the balloon covers a coin`)
    }
  }
})
