#!/usr/bin/env node
// Checks that with a browser font of 16 to 24 px, nothing scrolls sideways, and every button is
// whole and clear of the others.
import { laptop, withTab } from "./lib/browser.mjs"
import {
  all, box, fontSizeOf, isInLine, isInSight, isWithin, overlaps, scrollsSideways,
} from "./lib/in-page.mjs"
import { checkWindows, everySize } from "./lib/layout.mjs"
import { needsMeat, openForm, startShow } from "./lib/orders.mjs"

// The last three are too short for the bill to be read, but still mustn't scroll sideways.
const sizes = [
  [280, 480], [320, 568], [390, 800], [479, 480], [480, 320], [601, 480], [683, 650], [844, 390],
  [901, 500], [1024, 768], [1440, 900], [280, 120], [320, 279], [479, 319],
]

// Every size of font between is tried in a share of all the other windows.
const cases = [
  ...[16, 20, 24].flatMap(font => sizes.map(size => [font, ...size])),
  ...everySize.map((size, at) => [17 + at % 8, ...size]),
]

// Runs in the page, and checks that everything fits the poster, or the form if that's open.
function misfits(expect, font) {
  const form = document.querySelector("dialog")
  const inFront = form ?? document
  const contentsOf = element => {
    const range = new Range()
    range.selectNodeContents(element)
    return box(range)
  }

  const { documentElement: page } = document
  expect(fontSizeOf(page) === font, "the font hasn't changed")
  expect(!all("html, dialog, #sheet").some(scrollsSideways), "it scrolls sideways")

  for (const part of all("button, input, p:not(#show p, .paper p)", inFront)) {
    const frame = part.closest("form, .masthead, .encore") ?? page
    const isWhole = [box(part), contentsOf(part)].every(inner => !inner.width || isWithin(inner, box(frame)))
    expect(isWhole, `${part.ariaLabel ?? part.textContent.slice(0, 20)} is cut off`)
  }

  // The poster's buttons all scroll past Play, and the form's lines scroll behind its buttons.
  const [play] = all("#show button", inFront)
  for (const button of all("button", inFront)) {
    const [own, words, name] = [box(button), contentsOf(button), button.ariaLabel ?? button.textContent]
    expect(isWithin(words, own) && words.top >= own.top && words.bottom <= own.bottom, `${name} spills over`)
    const beside = all("button, input", button.parentElement).filter(other => other !== button)
    expect(!beside.some(other => overlaps(own, box(other))), `${name} is covered`)
    expect(!play || button === play || !isInLine(own, box(play)), `${name} passes under Play`)
  }

  // Only these windows are promised room for the form.
  if (form && Math.max(innerWidth, innerHeight) >= 480) {
    for (const button of all("button", inFront)) {
      button.scrollIntoView({ block: "nearest" })
      expect(isInSight(button), `${button.ariaLabel ?? button.textContent} can't be reached`)
    }
  }
}

// Each has a bill, the buttons to press, and the cases to try.
const screens = {
  "a seed": [1, [], cases],
  "the notice": [{ order: "hat" }, [], cases.slice(0, 3 * sizes.length)],
  "an order": [needsMeat(9), [], cases.slice(2 * sizes.length, 3 * sizes.length)],
  "a refused tick": [needsMeat(9), [openForm, "#no-meat", startShow], cases],
}

await withTab(async tab => {
  for (const [screen, [bill, presses, tried]] of Object.entries(screens)) {
    await tab.open(bill, laptop)
    await tab.press(...presses)

    // It's much quicker without the show, which is measured below.
    await tab.addStyles("#pinned > *, .playbill { display: none }")
    for (const [font, width, height] of tried) {
      await tab.setFontSize(font)
      await tab.resize({ ...laptop, width, height })
      await tab.check(`${screen}, ${font} px at ${width}x${height}`, misfits, font)
    }
  }

  await checkWindows(tab, [["19458", 19, [...sizes.slice(0, -3), [1440, 521], [1440, 650]]]], 24)
}, { isForPhotographs: false })
