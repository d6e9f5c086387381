#!/usr/bin/env node
// Checks that a visitor's longest names and prices fit the bill, the balloon and their headlines.
import assert from "node:assert/strict"
import { laptop, withTab } from "./lib/browser.mjs"
import { scrollTo } from "./lib/stops.mjs"

// The fourth is about the widest that the balloon takes without squeezing.
const lines = [
  ["matches", 0, 1],
  ["w".repeat(18), 2, 6],
  ["m".repeat(18), 13, 11],
  ["quondam 88", 0, 1],
  ["&".repeat(18), 0, 1],
  ["o'dell's half-fill", 0, 1],
  ["i", 0, 1],
  ["a", 0, 1],
]
const order = lines.map(line => line.join(".")).join("_")
const sizes = [[280, 480], [480, 320], [683, 650], [844, 390], [1440, 520], [1440, 900]]

// Runs in the page once a line has been priced, and returns what doesn't fit.
function misfits(line, name) {
  const box = element => element.getBoundingClientRect()
  const isWithin = (inner, outer) =>
    box(inner).left >= box(outer).left - 0.5 && box(inner).right <= box(outer).right + 0.5
  const faults = new Set()
  const expect = (isRight, fault) => isRight || faults.add(fault)

  const writing = document.querySelectorAll(".bill .entry")[line].querySelector(".handwriting")
  const letters = [...writing.querySelectorAll("path")]
  expect(writing.ariaLabel === name && letters.length === name.length, "it isn't written whole")
  expect(isWithin(writing, writing.parentElement), "it overflows its column")
  const shillings = box(writing.closest(".entry").querySelector("[role=group]"))
  expect(letters.every(letter => box(letter).right < shillings.left), "it reaches the figures")

  // The grocer's hand is drawn at 21 units to the em.
  expect(writing.getScreenCTM().d * 21 >= 10, "it's under 10 px")

  const cry = [...document.querySelectorAll(".grocer text")]
  const balloon = document.querySelector(".grocer .balloon")
  expect(cry[0].textContent === `For the ${name},`, "it isn't called")
  expect(cry.every(row => isWithin(row, balloon)), "it overflows the balloon")

  const headline = document.querySelectorAll(".price")[line].closest(".headline")
  const parts = [...headline.querySelectorAll(".face, .price")]
  expect(headline.querySelector("h2").ariaLabel.endsWith(` ${name}`), "it isn't headlined")
  expect(parts.every(part => isWithin(part, headline)), "it overflows its headline")
  expect(box(headline).height <= box(headline.closest(".act")).height, "its headline runs into the next")
  return [...faults]
}

await withTab(async tab => {
  const found = []
  await tab.open({ order }, laptop)
  for (const [width, height] of sizes) {
    await tab.resize({ ...laptop, width, height })
    for (const [line, [name]] of lines.entries()) {
      await scrollTo(tab, { line, past: 50 })
      const faults = await tab.run(misfits, line, name)
      if (faults.length > 0) found.push(`${name} at ${width}x${height}: ${faults.join(", ")}`)
    }
  }

  assert(found.length === 0, found.join("\n"))
}, { isForPhotographs: false })
