#!/usr/bin/env node
// Counts the company as a visitor would. A performer counts only if it can be seen in a photograph
// of the page, and is worth whatever is lettered on its coin.
import assert from "node:assert/strict"
import { laptop, phone, withTab } from "./lib/browser.mjs"
import { difference } from "./lib/picture.mjs"
import { everyStop, finale, midMoves, scrollTo, someStops } from "./lib/stops.mjs"

const anyPerformer = ".stage :is(.pound, .shilling, .penny)"
const costumes = [[".pound", "£1"], [".shilling", "1s"], [".penny", "1d"]]

// Returns how many pounds, shillings and pennies are in plain sight, and fails if any isn't.
async function countHeads(tab, where) {
  const picture = await tab.photograph()
  const bodyIn = difference(picture, await tab.photographWithout(anyPerformer))
  const letteringIn = difference(picture, await tab.photographWithout(`${anyPerformer} text`))

  const heads = []
  const coins = []
  for (const [costume, value] of costumes) {
    const performers = await tab.find(`.stage ${costume}`, "text")
    for (const { text, box, parts: [coin] } of performers) {
      assert.equal(text, value, `${where}: a ${costume} is lettered ${text}`)
      assert(bodyIn(box) > 0.2, `${where}: a ${costume} can't be seen`)
      assert(letteringIn(coin) > 0.1 && coin.height > 8, `${where}: a ${value} can't be read`)
      const isApart = other => Math.hypot(other.x - coin.x, other.y - coin.y) > coin.width
      assert(coins.every(isApart), `${where}: one coin is on top of another`)
      coins.push(coin)
    }

    heads.push(performers.length)
  }

  return heads
}

// Returns how many performers are seen to move during one shiver of 220 ms, while nobody scrolls.
async function countTremblers(tab) {
  const photographAt = async time => {
    await tab.run(time => {
      for (const animation of document.getAnimations()) {
        animation.pause()
        animation.currentTime = time
      }
    }, time)
    return tab.photograph()
  }

  const first = await photographAt(1000)
  const later = [await photographAt(1055), await photographAt(1110), await photographAt(1165)]
  const hasMoved = coin => later.some(picture => difference(first, picture)(coin) > 0.02)
  const performers = await tab.find(anyPerformer, "text")
  return performers.filter(({ parts: [coin] }) => hasMoved(coin)).length
}

await withTab(async tab => {
  for (const [device, stops] of [[phone, someStops], [laptop, [...midMoves, ...everyStop]]]) {
    await tab.open(1, device)
    for (const stop of stops) {
      const where = `${stop.name}, ${device.width} wide`
      await scrollTo(tab, stop)
      const heads = await countHeads(tab, where)
      assert.deepEqual({ where, heads }, { where, heads: stop.company })
    }
  }

  // The whole company trembles at nineteen and elevenpence, and nobody does at the call before.
  await tab.setMotion("no-preference")
  await scrollTo(tab, finale[0])
  assert.equal(await countTremblers(tab), 30)
  await scrollTo(tab, { line: 14, past: 40 })
  assert.equal(await countTremblers(tab), 0)
})
