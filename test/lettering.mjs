#!/usr/bin/env node
// Reads the bill, the board and the headlines from photographs, by the shapes of their letters.
// Seed 1 has no handwritten w, & or ', and no J, Q, X, Z, £, &, - or ' in wood type. Those were only
// looked at, though site/src/lettering/alphabets.tests checks that a name's characters have drawings.
import assert from "node:assert/strict"
import { laptop, phone, withTab } from "./lib/browser.mjs"
import { all, box } from "./lib/in-page.mjs"
import { lookAtLettering, read, specimens } from "./lib/reader.mjs"
import { report } from "./lib/report.mjs"
import { bill, everyWare, finale, scrollTo } from "./lib/stops.mjs"

const [hand, wood] = [specimens("handwriting"), specimens("wood-type")]
const isFigure = ({ character }) => /[-\d]/.test(character)

// O and 0 are cut alike, so wood type is read as either all figures or all capitals.
const [woodFigures, woodCapitals] = [wood.filter(isFigure), wood.filter(it => !isFigure(it))]

const unread = new Set([...hand, ...wood])

function expectToRead(where, words, alphabet, expected) {
  const seen = words.map(letters => read(letters, alphabet)).join(" | ")
  const right = expected.join(" | ")
  if (seen !== right) report(where, `"${right}" looks like "${seen}"`)
  for (const specimen of alphabet) if (seen.includes(specimen.character)) unread.delete(specimen)
}

const figure = count => (count === 0 ? "-" : `${count}`)

// A folded bill shows only its last two lines.
async function checkBill(where, look, { line, past, priced, company }, isFolded) {
  const called = past < 0 ? line : line + 1
  for (const [at, { ware, shillings, pence }] of bill.entries()) {
    if (isFolded && at < called - 2) continue
    const words = at < called ? [ware] : []
    if (at < priced) words.push(figure(shillings), figure(pence))
    expectToRead(where, await look(`.bill li:nth-child(${at + 1}) .handwriting`), hand, words)
  }

  const total = [company[0] > 0 ? "total" : "so far", ...company.map(figure)]
  expectToRead(where, await look(".bill .total .handwriting"), hand, total)
}

// Each line of wood type that's in the window has to look like what a screen reader is told.
async function checkHeadlines(where, look, tab) {
  const labels = await tab.run(() => all(":is(h1, h2) svg").map(line => {
    const { top, bottom } = box(line)
    return top >= 0 && bottom <= innerHeight ? line.ariaLabel.toUpperCase() : null
  }))
  const inView = (await look(":is(h1, h2) .face")).filter((_, at) => labels[at] !== null)
  expectToRead(where, inView, woodCapitals, labels.filter(label => label !== null))
}

// Lettering is read in the document's order, so that has to be the order on the screen, too.
async function checkColumns(tab) {
  const expectInOrder = (what, boxes) => {
    const middles = boxes.filter(({ width }) => width > 0).map(({ x, width }) => x + width / 2)
    assert.deepEqual(middles, middles.toSorted((a, b) => a - b), `${what} is out of order`)
  }

  const rows = [
    [".handwriting, .face", "path"],
    [".bill .ruled", "span"],
    [".scoreboard", "svg"],
    [".scoreboard", "text"],
  ]
  for (const [row, cells] of rows) {
    for (const { parts } of await tab.find(row, cells)) expectInOrder(row, parts)
  }

  const texts = async selector => (await tab.find(selector, "*")).map(({ text }) => text)
  assert.deepEqual(await texts(".bill .heads span"), ["Goods", "£", "s", "d"])
  assert.deepEqual(await texts(".scoreboard text"), ["pounds", "shillings", "pence"])
}

const purchases = [...everyWare.filter(stop => stop.priced > stop.line), ...finale]

await withTab(async tab => {
  for (const [device, stops] of [[phone, finale], [laptop, purchases]]) {
    await tab.open(1, { ...device, deviceScaleFactor: 2 })
    await checkHeadlines("the title", await lookAtLettering(tab), tab)
    for (const stop of stops) {
      const where = `${stop.name}, ${device.width} wide`
      await scrollTo(tab, stop)
      const look = await lookAtLettering(tab)
      expectToRead(where, await look(".scoreboard .face"), woodFigures, stop.company)
      await checkBill(where, look, stop, device === phone)
      if (device === phone) continue
      expectToRead(where, await look(".bill header .handwriting"), hand, ["Mrs Pym"])
      await checkHeadlines(where, look, tab)
    }

    await checkColumns(tab)
  }
})

assert.deepEqual([...unread].map(({ character }) => character), [], "these were never read")
