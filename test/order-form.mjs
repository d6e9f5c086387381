#!/usr/bin/env node
// Checks that the order form can be read and used in windows of every shape, and that it leaves the
// poster in the right place.
import assert from "node:assert/strict"
import { laptop, withTab } from "./lib/browser.mjs"

const sizes = [[280, 480], [390, 800], [479, 480], [480, 320], [683, 650], [844, 390], [1440, 900]]
const fullOrder = { order: Array(10).fill(`${"w".repeat(18)}.1.11`).join("_") }
const needsMeat = {
  order: "butter tea coffee biscuits cheese peaches eggs cocoa cordial oatmeal"
    .split(" ").map(ware => `${ware}.0.1`).join("_"),
}

const settle = tab => tab.run(async () => {
  for (let frame = 0; frame < 10; frame++) await new Promise(requestAnimationFrame)
})

async function press(tab, selector) {
  await tab.run(selector => {
    document.querySelector(selector).focus()
    document.querySelector(selector).click()
  }, selector)
  await settle(tab)
}

async function retype(tab, id, text) {
  await tab.run(id => {
    document.getElementById(id).focus()
    document.getElementById(id).select()
  }, id)
  await tab.send("Input.insertText", { text })
}

// Runs in the page while the form is open, and returns what a visitor would find hard to use.
function hardToUse() {
  const all = selector => [...document.querySelectorAll(selector)]
  const box = element => element.getBoundingClientRect()
  const faults = new Set()
  const expect = (isRight, fault) => isRight || faults.add(fault)

  // An element is in sight if nothing covers or cuts off its top, its middle or its bottom.
  const isInSight = element => {
    const { left, top, right, bottom } = box(element)
    return left >= 0 && right <= innerWidth && [top + 2, (top + bottom) / 2, bottom - 2]
      .every(y => element.contains(document.elementFromPoint((left + right) / 2, y)))
  }

  for (const scroller of all("html, dialog, .sheet-of-lines")) {
    expect(scroller.scrollWidth <= scroller.clientWidth, "it scrolls sideways")
  }

  expect(all(".tally, .buttons button").every(isInSight), "the total or a button is out of sight")
  expect(all(".fault").every(isInSight), "an explanation is out of sight")
  const fontSizes = all("dialog *").map(element => parseFloat(getComputedStyle(element).fontSize))
  expect(Math.min(...fontSizes) >= 10, "some writing is under 10 px")

  // The tick box is tapped by its label, which holds it.
  for (const control of all("dialog :is(input:not(#no-meat), button, .no-meat)")) {
    control.scrollIntoView({ block: "nearest" })
    expect(isInSight(control), "a control can't be reached")
    expect(Math.min(box(control).width, box(control).height) >= 43.5, "a control is too small to tap")
    expect(control.scrollWidth <= control.clientWidth, "a name isn't shown whole")
  }

  return [...faults]
}

const topOfShow = tab => tab.run(() => document.querySelector("#show").getBoundingClientRect().y)

async function checkWindow(tab, device, where) {
  await tab.open(1, device)
  await press(tab, ".masthead button:last-child")
  assert.deepEqual(await tab.run(hardToUse), [], `${where}, with three blank lines`)

  await tab.open(fullOrder, device)
  await press(tab, ".masthead button:last-child")
  assert.deepEqual(await tab.run(hardToUse), [], where)

  await retype(tab, "box-name-6", "café")
  await retype(tab, "box-pence-6", "12")
  await press(tab, ".buttons button")
  assert.deepEqual(await tab.run(hardToUse), [], `${where}, with mistakes`)

  await retype(tab, "box-name-6", "cake")
  await retype(tab, "box-pence-6", "2")
  await press(tab, ".buttons button")
  assert(Math.abs(await topOfShow(tab)) < 1, `${where}: it doesn't start at the empty ring`)

  await tab.open(needsMeat, device)
  await press(tab, ".masthead button:last-child")
  await press(tab, "#no-meat")
  await press(tab, ".buttons button")
  assert.equal(await tab.run(() => document.querySelectorAll(".fault").length), 1, where)
  assert.deepEqual(await tab.run(hardToUse), [], `${where}, with the tick refused`)
}

// The scroll bar can still be dragged while the form is open.
async function checkCancelling(tab, button) {
  await tab.open(1, laptop)
  await press(tab, button)
  const top = await topOfShow(tab)
  await tab.run(() => scrollTo(0, 5000))
  await settle(tab)
  await press(tab, ".buttons button:last-child")
  assert.equal(await topOfShow(tab), top, `cancelling doesn't return to ${button}`)
}

await withTab(async tab => {
  for (const mobile of [true, false]) {
    for (const [width, height] of sizes) {
      const where = `${width}x${height} on a ${mobile ? "phone" : "laptop"}`
      await checkWindow(tab, { width, height, mobile, deviceScaleFactor: 1 }, where)
    }
  }

  await checkCancelling(tab, ".masthead button:last-child")
  await checkCancelling(tab, ".encore button:last-child")
}, { isForPhotographs: false })
