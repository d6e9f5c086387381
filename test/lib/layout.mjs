// Measures a finished bill and the ring beside it, in windows of every shape.
import assert from "node:assert/strict"
import { laptop, nameOfBill, nameOfWindow } from "./browser.mjs"
import { all, box, fontSizeOf, isInLine, overlaps, scrollsSideways } from "./in-page.mjs"
import { finale, scrollTo } from "./stops.mjs"

// These 93 sizes have the least that README.md allows, both sides of each breakpoint in
// site/src/app.css, and extremes.
const widths = [280, 320, 390, 480, 512, 600, 601, 683, 844, 1440, 2560]
const heights = [320, 479, 480, 510, 520, 521, 649, 650, 1400]
export const everySize = widths
  .flatMap(width => heights.map(height => [width, height]))
  .filter(([width, height]) => width >= 480 || height >= 480)

// Runs in the page once the bill is paid, and checks that nothing is hard to read.
function hardToRead(expect) {
  const shown = (selector, within) => all(selector, within).filter(part => part.checkVisibility())
  const boxes = (selector, within) => shown(selector, within).map(box)

  // The stamp comes down from a height, which takes 180 ms. At 180 its animation would be gone.
  const landed = 179.99
  const holdStampAt = time => {
    for (const stamp of shown(".stamp")) stamp.getAnimations()[0].currentTime = time
  }
  holdStampAt(landed)

  // The bill by the ring comes first, and then any at the foot of the poster.
  const papers = shown(".paper")
  const linesShown = paper => shown(".entry", paper)
    .filter(line => box(line).top > box(line.parentElement).top - 1)
  const lineCount = all(".price").length
  expect(papers.some(paper => linesShown(paper).length === lineCount), "no bill is whole")

  for (const paper of papers) {
    expect(linesShown(paper).length >= 2, "the last two lines aren't shown")
    const sizes = shown("*", paper).map(fontSizeOf)
    expect(Math.min(...sizes) >= 10, "some writing is under 10 px")

    const [stamp] = boxes(".stamp", paper)
    const rows = [...linesShown(paper), ...shown(".total", paper)]
    for (const words of rows.flatMap(row => shown(".handwriting", row))) {
      expect(box(words).right <= box(words.parentElement).right, "a column overflows")
      expect(!overlaps(box(words), stamp), "the stamp covers some writing")
    }
  }

  const [[ring], [bill]] = [boxes(".stage"), boxes(".bill .paper")]
  const { clientWidth, clientHeight } = document.documentElement
  const isInView = ({ left, top, right, bottom }) =>
    left >= 0 && top >= 0 && right <= clientWidth && bottom <= clientHeight
  expect(isInView(ring), "the ring is cut off")
  expect(isInView(bill), "the bill is cut off")
  expect(!overlaps(ring, bill), "the bill covers the ring")

  // A button may sit on the curtain, above the grocer's balloon and to the left of the board.
  const [[board], [balloon]] = [boxes(".board"), boxes(".grocer .balloon")]
  for (const button of boxes("#show button")) {
    const isOnCurtain = button.right <= board.left && button.bottom <= balloon.top
    expect(isOnCurtain || !overlaps(button, ring), "a button covers the ring")
    expect(!overlaps(button, bill), "a button covers the bill")
    expect(isInView(button), "a button is out of reach")

    // The bill at the foot travels the height of the window, so it has to pass beside a button.
    const isCovered = boxes(".receipt .paper").some(receipt => isInLine(button, receipt))
    expect(!isCovered, "a button covers the bill at the foot")
  }

  // Every headline travels the height of the window, so it has to pass beside them or behind.
  const isInFront = getComputedStyle(document.querySelector("#pinned")).zIndex > 0
  const isBeside = headline => !isInLine(headline, ring) && !isInLine(headline, bill)
  expect(isInFront || boxes(".headline, .headline > *").every(isBeside), "a headline is in the way")

  for (const time of [0, 60, 120, landed]) {
    holdStampAt(time)
    expect(!scrollsSideways(document.documentElement), `it scrolls sideways at ${time} ms`)
    const [stamp] = boxes(".bill .stamp")
    const figures = boxes(".bill [role=group] .handwriting")
    expect(!figures.some(figure => overlaps(figure, stamp)), "the stamp comes down over a figure")
  }
}

// Each of `bills` has a seed or an order, its number of lines, and the sizes to try it at.
export async function checkWindows(tab, bills, font = 16) {
  for (const [bill, lines, sizes] of bills) {
    await tab.open(bill, laptop, "no-preference")
    await tab.setFontSize(font)
    assert.equal((await tab.find(".price", "*")).length, lines)
    await tab.addStyles(".stamp { animation-play-state: paused !important }")

    // A phone's scroll bar takes no room, and a laptop's takes some of the width.
    for (const mobile of [true, false]) {
      for (const [width, height] of sizes) {
        const device = { width, height, mobile, deviceScaleFactor: 1 }
        await tab.resize(device)
        await scrollTo(tab, { ...finale.at(-1), line: lines - 1 })
        await tab.check(`${nameOfBill(bill)}, ${nameOfWindow(device)}`, hardToRead)
      }
    }
  }
}
