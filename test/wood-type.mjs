#!/usr/bin/env node
// Checks that the face of each wood letter stands out from what it's printed on.
import assert from "node:assert/strict"
import { laptop, withTab } from "./lib/browser.mjs"
import { all } from "./lib/in-page.mjs"
import { contrast } from "./lib/picture.mjs"
import { report } from "./lib/report.mjs"

// Returns the least contrast of any letter in one of the page's headings.
async function faintestIn(tab, at) {
  await tab.run(at => all("h1, h2")[at].closest(".act, h1, footer h2").scrollIntoView(), at)
  await tab.settle(4)
  const contrastIn = contrast(await tab.photograph(), await tab.photographWithout(".face"))
  const { parts } = (await tab.find("h1, h2", ".face path"))[at]
  return Math.min(...parts.filter(box => box.width > 0).map(contrastIn))
}

await withTab(async tab => {
  await tab.open(77, laptop)

  // A face has to do without the help of its outline and its shadow.
  await tab.addStyles(".shade { display: none } .face { stroke: none }")
  const titles = await tab.run(() => all("h1, h2")
    .map(heading => all("svg", heading).map(line => line.ariaLabel).join(" ")))
  const placards = ["One shilling!", "Nineteen shillings and elevenpence", "The Pound!"]
  assert(placards.every(title => titles.includes(title)))

  for (const title of new Set(titles)) {
    const least = await faintestIn(tab, titles.indexOf(title))
    if (!(3 <= least && least <= 21)) report(title, `${least.toFixed(1)} to 1`)
  }
})
