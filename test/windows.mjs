#!/usr/bin/env node
// Measures the bill's writing in small windows.
import assert from "node:assert/strict"
import { laptop, withTab } from "./lib/browser.mjs"

await withTab(async tab => {
  await tab.open(1, laptop)
  for (const [width, height] of [[512, 510], [683, 650]]) {
    await tab.resize({ ...laptop, width, height })
    const size = await tab.run(() =>
      parseFloat(getComputedStyle(document.querySelector(".bill .ruled")).fontSize))
    assert(size >= 10, `${width}x${height}: the writing is ${size} px`)
  }
})
