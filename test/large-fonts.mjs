#!/usr/bin/env node
// Checks that a larger browser font leaves the page within the window, and its buttons usable.
import assert from "node:assert/strict"
import { laptop, withTab } from "./lib/browser.mjs"

const reported = [[24, 320, 568], [24, 280, 480], [20, 280, 480], [24, 1024, 768]]

// Runs in the page, and returns what doesn't fit.
function misfits() {
  const all = selector => [...document.querySelectorAll(selector)]
  const box = element => element.getBoundingClientRect()
  const isInLine = (a, b) => a.left < b.right && b.left < a.right
  const overlaps = (a, b) => isInLine(a, b) && a.top < b.bottom && b.top < a.bottom
  const faults = new Set()
  const expect = (isRight, fault) => isRight || faults.add(fault)

  const { clientWidth, scrollWidth } = document.documentElement
  expect(scrollWidth <= clientWidth, "it scrolls sideways")
  const buttons = all("button")
  for (const button of buttons) {
    const [own, name] = [box(button), button.textContent]
    expect(own.left >= 0 && own.right <= clientWidth, `${name} is cut off`)
    expect(!buttons.some(other => other !== button && overlaps(own, box(other))), `${name} is covered`)
  }

  return [...faults]
}

await withTab(async tab => {
  const found = []
  await tab.open(1, laptop)
  for (const [font, width, height] of reported) {
    await tab.setFontSize(font)
    await tab.resize({ ...laptop, width, height })
    const faults = await tab.run(misfits)
    if (faults.length > 0) found.push(`${font} px at ${width}x${height}: ${faults.join(", ")}`)
  }

  assert(found.length === 0, [...found, `${found.length} windows have faults`].join("\n"))
}, { isForPhotographs: false })
