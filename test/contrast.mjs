#!/usr/bin/env node
// Checks that drawn lettering stands out, when the browser has recoloured what's behind it.
import assert from "node:assert/strict"
import { laptop, withTab } from "./lib/browser.mjs"
import { contrast } from "./lib/picture.mjs"
import { finale, scrollTo } from "./lib/stops.mjs"

await withTab(async tab => {
  await tab.open(1, { ...laptop, deviceScaleFactor: 2 })
  await scrollTo(tab, finale.at(-1))
  await tab.setColours("dark", "active")
  const contrastIn = contrast(await tab.photograph(), await tab.photographWithout(".handwriting"))
  const [tea] = await tab.find(".bill .entry .handwriting", "path")
  assert(contrastIn(tea.box) >= 3, `the tea's ink has a contrast of ${contrastIn(tea.box)}`)
})
