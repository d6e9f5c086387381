#!/usr/bin/env node
// Counts the company in photographs of the finale, and watches it tremble.
import assert from "node:assert/strict"
import { laptop, phone, withTab } from "./lib/browser.mjs"
import { anyPerformer, checkHeads } from "./lib/heads.mjs"
import { difference } from "./lib/picture.mjs"
import { finale, scrollTo } from "./lib/stops.mjs"

// Returns how many performers are seen to move during one shiver of 220 ms, while nobody scrolls.
async function countTremblers(tab) {
  const photographAt = async time => {
    await tab.run(time => {
      for (const animation of document.getAnimations()) {
        animation.pause()
        animation.currentTime = time
      }
    }, time)
    return tab.photograph()
  }

  const first = await photographAt(1000)
  const later = [await photographAt(1055), await photographAt(1110), await photographAt(1165)]
  const hasMoved = coin => later.some(picture => difference(first, picture)(coin) > 0.02)
  const performers = await tab.find(anyPerformer, "text")
  return performers.filter(({ parts: [coin] }) => hasMoved(coin)).length
}

await withTab(async tab => {
  await checkHeads(tab, phone, finale)
  await checkHeads(tab, laptop, finale)

  // The whole company trembles at nineteen and elevenpence, and nobody does at the call before.
  await tab.setMotion("no-preference")
  await scrollTo(tab, finale[0])
  assert.equal(await countTremblers(tab), 30)
  await scrollTo(tab, { line: 14, past: 40 })
  assert.equal(await countTremblers(tab), 0)
})
