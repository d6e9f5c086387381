// Counts the company as a visitor would. A performer counts only if it can be seen in a photograph
// of the page, and is worth whatever is lettered on its coin.
import assert from "node:assert/strict"
import { difference } from "./picture.mjs"
import { scrollTo } from "./stops.mjs"

export const anyPerformer = ".stage :is(.pound, .shilling, .penny)"
const costumes = [[".pound", "£1"], [".shilling", "1s"], [".penny", "1d"]]

// Returns how many pounds, shillings and pennies are in plain sight, and fails if any isn't.
async function countHeads(tab, where) {
  const picture = await tab.photograph()
  const bodyIn = difference(picture, await tab.photographWithout(anyPerformer))
  const letteringIn = difference(picture, await tab.photographWithout(`${anyPerformer} text`))

  const heads = []
  const coins = []
  for (const [costume, value] of costumes) {
    const performers = await tab.find(`.stage ${costume}`, "text")
    for (const { text, box, parts: [coin] } of performers) {
      assert.equal(text, value, `${where}: a ${costume} is lettered ${text}`)
      assert(bodyIn(box) > 0.2, `${where}: a ${costume} can't be seen`)
      assert(letteringIn(coin) > 0.1 && coin.height > 8, `${where}: a ${value} can't be read`)
      const isApart = other => Math.hypot(other.x - coin.x, other.y - coin.y) > coin.width
      assert(coins.every(isApart), `${where}: one coin is on top of another`)
      coins.push(coin)
    }

    heads.push(performers.length)
  }

  return heads
}

export async function checkHeads(tab, device, stops) {
  await tab.open(1, device)
  for (const stop of stops) {
    const where = `${stop.name}, ${device.width} wide`
    await scrollTo(tab, stop)
    const heads = await countHeads(tab, where)
    assert.deepEqual({ where, heads }, { where, heads: stop.company })
  }
}
