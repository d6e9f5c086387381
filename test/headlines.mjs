#!/usr/bin/env node
// Checks that no headline or placard lies over another, and that each has all of its words.
import { laptop, nameOfBill, withTab } from "./lib/browser.mjs"
import { all, box, fontSizeOf } from "./lib/in-page.mjs"
import { everySize } from "./lib/layout.mjs"

// A headline is largest for its window's height where the window is wide.
const wideSizes = [[844, 340], [844, 390], [932, 380], [1440, 520], [1920, 950]]
const seeds = Array.from({ length: 40 }, (_, at) => at + 1)

// No act is shorter than one whose first penny fills the tower, so each name follows elevenpence.
// These have the longest boasts, the tallest wood type and the longest prices.
const squeezed = (...lines) => ({ order: lines.map(line => `a.0.11_${line}`).join("_") })
const orders = [
  squeezed("cheese.0.1", "candles.0.1", "i.0.1", "sweets.0.1", "matches.0.1"),
  squeezed("i.0.1", "i.0.1", "i.0.1", "i.0.1", "i.0.1"),
  squeezed("cheese.3.1", "oatmeal.0.1", "i.3.0"),
  { order: "cheese.1.0_i.1.0_i.1.0_i.1.0_i.13.11" },
  { order: "i.17.11" },
]

// Runs in the page. A headline slides from the top of its act to the bottom, so if it's inside the
// act at both ends of the poster, it meets no other on the way.
function crowded(expect) {
  for (const scrolled of [0, document.documentElement.scrollHeight]) {
    scrollTo(0, scrolled)
    for (const headline of all(".headline")) {
      const title = headline.querySelector("h2").ariaLabel
      const words = all(".billing, .face, .price, .boast", headline).map(box)
      const em = fontSizeOf(headline)

      // A placard is askew, so a corner may stray by this much.
      const slack = 0.4 * em
      const [act, own] = [box(headline.closest(".act")), box(headline)]
      expect(own.top >= act.top - slack && own.bottom <= act.bottom, `${title} runs into another`)
      expect(words.every(row => row.top >= own.top && row.bottom <= own.bottom + 1), `${title} spills over`)
      expect(words.slice(1).every((row, at) => row.top >= words[at].bottom - slack), `${title} is jumbled`)

      // Only its width may make a line of wood type smaller than the boast's letters.
      const isLegible = face => face.height >= 1.15 * em || face.width >= 0.75 * own.width
      expect(all(".face", headline).map(box).every(isLegible), `${title} is squashed`)
    }
  }
}

await withTab(async tab => {
  for (const [number, bill] of [...seeds, ...orders].entries()) {
    await tab.open(bill, laptop)

    // It's much quicker if nothing is painted.
    await tab.addStyles("body { visibility: hidden } #pinned > * { display: none }")

    // Each bill is tried in a share of the other windows too.
    const share = bill.order ? orders.length : seeds.length
    const others = everySize.filter((_, at) => at % share === number % share)
    for (const [width, height] of [...wideSizes, ...others]) {
      await tab.resize({ ...laptop, width, height })
      await tab.check(`${nameOfBill(bill)} at ${width}x${height}`, crowded)
    }
  }
}, { isForPhotographs: false })
