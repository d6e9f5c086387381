#!/usr/bin/env node
// Checks that with a browser font of 16 to 24 px, nothing scrolls sideways, and every button is
// whole and clear of the others.
import assert from "node:assert/strict"
import { laptop, withTab } from "./lib/browser.mjs"
import { checkWindows, everySize } from "./lib/layout.mjs"

// The last three are too short for the bill to be read, but still mustn't scroll sideways.
const sizes = [
  [280, 480], [320, 568], [390, 800], [479, 480], [480, 320], [601, 480], [683, 650], [844, 390],
  [901, 500], [1024, 768], [1440, 900], [280, 120], [320, 279], [479, 319],
]

// Every size of font between is tried in a share of all the other windows.
const cases = [
  ...[16, 20, 24].flatMap(font => sizes.map(size => [font, ...size])),
  ...everySize.map((size, at) => [17 + at % 8, ...size]),
]

// Runs in the page, and returns what doesn't fit the poster, or the form if that's open.
function misfits(font) {
  const form = document.querySelector("dialog")
  const all = (selector, within = form ?? document) => [...within.querySelectorAll(selector)]
  const box = element => element.getBoundingClientRect()
  const isInLine = (a, b) => a.left < b.right && b.left < a.right
  const overlaps = (a, b) => isInLine(a, b) && a.top < b.bottom && b.top < a.bottom
  const isWithin = (a, b) => a.left >= b.left - 0.5 && a.right <= b.right + 0.5
  const faults = new Set()
  const expect = (isRight, fault) => isRight || faults.add(fault)
  const contentsOf = element => {
    const range = new Range()
    range.selectNodeContents(element)
    return box(range)
  }

  const { documentElement: page } = document
  expect(getComputedStyle(page).fontSize === `${font}px`, "the font hasn't changed")
  for (const scroller of all("html, dialog, .sheet-of-lines", document)) {
    expect(scroller.scrollWidth <= scroller.clientWidth, "it scrolls sideways")
  }

  for (const part of all("button, input, p:not(#show p, .paper p)")) {
    const frame = part.closest("form, .masthead, .encore") ?? page
    const isWhole = [box(part), contentsOf(part)].every(inner => !inner.width || isWithin(inner, box(frame)))
    expect(isWhole, `${part.ariaLabel ?? part.textContent.slice(0, 20)} is cut off`)
  }

  // The poster's buttons all scroll past Play, and the form's lines scroll behind its buttons.
  const [play] = all("#show button")
  for (const button of all("button")) {
    const [own, words, name] = [box(button), contentsOf(button), button.ariaLabel ?? button.textContent]
    expect(isWithin(words, own) && words.top >= own.top && words.bottom <= own.bottom, `${name} spills over`)
    const beside = all("button, input", button.parentElement).filter(other => other !== button)
    expect(!beside.some(other => overlaps(own, box(other))), `${name} is covered`)
    expect(!play || button === play || !isInLine(own, box(play)), `${name} passes under Play`)
  }

  // Only these windows are promised room for the form.
  if (form && Math.max(innerWidth, innerHeight) >= 480) {
    for (const button of all("button")) {
      button.scrollIntoView({ block: "nearest" })
      const { left, top, right, bottom } = box(button)
      const isInSight = [top + 2, bottom - 2]
        .every(y => button.contains(document.elementFromPoint((left + right) / 2, y)))
      expect(isInSight, `${button.ariaLabel ?? button.textContent} can't be reached`)
    }
  }

  return [...faults]
}

async function press(tab, ...selectors) {
  for (const selector of selectors) {
    await tab.run(async selector => {
      document.querySelector(selector).click()
      await new Promise(requestAnimationFrame)
    }, selector)
  }
}

const needsMeat = "butter tea coffee biscuits cheese peaches eggs cocoa cordial"
  .split(" ").map(ware => `${ware}.0.1`).join("_")

// Each has a bill, the buttons to press, and the cases to try.
const screens = {
  "a seed": [1, [], cases],
  "the notice": [{ order: "hat" }, [], cases.slice(0, 3 * sizes.length)],
  "an order": [{ order: needsMeat }, [], cases.slice(2 * sizes.length, 3 * sizes.length)],
  "a refused tick": [{ order: needsMeat }, [".masthead button:last-child", "#no-meat", ".buttons button"], cases],
}

await withTab(async tab => {
  const found = []
  for (const [screen, [bill, presses, tried]] of Object.entries(screens)) {
    await tab.open(bill, laptop)
    await press(tab, ...presses)

    // It's much quicker without the show, which is measured below.
    await tab.addStyles("#pinned > *, .playbill { display: none }")
    for (const [font, width, height] of tried) {
      await tab.setFontSize(font)
      await tab.resize({ ...laptop, width, height })
      const faults = await tab.run(misfits, font)
      if (faults.length > 0) found.push(`${screen}, ${font} px at ${width}x${height}: ${faults.join(", ")}`)
    }
  }

  assert(found.length === 0, [...found, `${found.length} windows have faults`].join("\n"))
  await checkWindows(tab, [["19458", 19, [...sizes.slice(0, -3), [1440, 521], [1440, 650]]]], 24)
}, { isForPhotographs: false })
