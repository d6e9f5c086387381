#!/usr/bin/env node
// Checks that drawn lettering stands out, when the browser has recoloured what's behind it.
import assert from "node:assert/strict"
import { laptop, withTab } from "./lib/browser.mjs"
import { contrast } from "./lib/picture.mjs"
import { finale, scrollTo } from "./lib/stops.mjs"

const lettering = ".handwriting, .face, .stage text"

// This is what WCAG asks of a drawing that has to be understood.
const leastContrast = 3

async function checkLettering(tab, where) {
  const picture = await tab.photograph()
  const contrastIn = contrast(picture, await tab.photographWithout(lettering))
  const inView = (await tab.find(lettering, "path"))
    .map(({ box }) => box)
    .filter(box => box.width > 0 && box.y >= 0 && box.y + box.height <= picture.height)
  assert(inView.length > 50, `${where}: the bill isn't in view`)

  const faint = inView.filter(box => !(contrastIn(box) >= leastContrast))
  assert.equal(faint.length, 0, `${where}: ${faint.length} of ${inView.length} are too faint`)
}

await withTab(async tab => {
  await tab.open(1, { ...laptop, deviceScaleFactor: 2 })
  for (const stop of [finale[1], finale.at(-1)]) {
    await scrollTo(tab, stop)
    for (const scheme of ["light", "dark"]) {
      for (const forced of ["none", "active"]) {
        await tab.setColours(scheme, forced)
        await checkLettering(tab, `${stop.name}, ${scheme}, forced colours ${forced}`)
      }
    }
  }
})
