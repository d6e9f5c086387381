#!/usr/bin/env node
// Checks that a visitor's longest names and prices fit the bill, the balloon and their headlines.
import { laptop, withTab } from "./lib/browser.mjs"
import { all, box, isWithin } from "./lib/in-page.mjs"
import { scrollTo } from "./lib/stops.mjs"

// The fourth is about the widest that the balloon takes without squeezing.
const lines = [
  ["matches", 0, 1],
  ["w".repeat(18), 2, 6],
  ["m".repeat(18), 13, 11],
  ["quondam 88", 0, 1],
  ["&".repeat(18), 0, 1],
  ["o'dell's half-fill", 0, 1],
  ["i", 0, 1],
  ["a", 0, 1],
]
const order = lines.map(line => line.join(".")).join("_")
const sizes = [[280, 480], [480, 320], [683, 650], [844, 390], [1440, 520], [1440, 900]]

// Runs in the page once a line has been priced, and checks that its name fits everywhere.
function misfits(expect, line, name) {
  const writing = all(".bill .entry")[line].querySelector(".handwriting")
  const letters = all("path", writing)
  expect(writing.ariaLabel === name && letters.length === name.length, "it isn't written whole")
  expect(isWithin(box(writing), box(writing.parentElement)), "it overflows its column")
  const shillings = box(writing.closest(".entry").querySelector("[role=group]"))
  expect(letters.every(letter => box(letter).right < shillings.left), "it reaches the figures")

  // The grocer's hand is drawn at 21 units to the em.
  expect(writing.getScreenCTM().d * 21 >= 10, "it's under 10 px")

  const cry = all(".grocer text")
  const balloon = document.querySelector(".grocer .balloon")
  expect(cry[0].textContent === `For the ${name},`, "it isn't called")
  expect(cry.every(row => isWithin(box(row), box(balloon))), "it overflows the balloon")

  const headline = all(".price")[line].closest(".headline")
  const parts = all(".face, .price", headline)
  expect(headline.querySelector("h2").ariaLabel.endsWith(` ${name}`), "it isn't headlined")
  expect(parts.every(part => isWithin(box(part), box(headline))), "it overflows its headline")
  expect(box(headline).height <= box(headline.closest(".act")).height, "its headline runs into the next")
}

await withTab(async tab => {
  await tab.open({ order }, laptop)
  for (const [width, height] of sizes) {
    await tab.resize({ ...laptop, width, height })
    for (const [line, [name]] of lines.entries()) {
      await scrollTo(tab, { line, past: 50 })
      await tab.check(`${name} at ${width}x${height}`, misfits, line, name)
    }
  }
}, { isForPhotographs: false })
