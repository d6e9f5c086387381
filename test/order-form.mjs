#!/usr/bin/env node
// Checks that the order form can be read and used in windows of every shape, and that it leaves the
// poster in the right place.
import assert from "node:assert/strict"
import { laptop, nameOfWindow, withTab } from "./lib/browser.mjs"
import { all, box, fontSizeOf, isInSight, scrollsSideways } from "./lib/in-page.mjs"
import { needsMeat, openForm, startShow } from "./lib/orders.mjs"

const sizes = [[280, 480], [390, 800], [479, 480], [480, 320], [683, 650], [844, 390], [1440, 900]]
const fullOrder = { order: Array(10).fill(`${"w".repeat(18)}.1.11`).join("_") }

async function retype(tab, id, text) {
  await tab.run(id => {
    document.getElementById(id).focus()
    document.getElementById(id).select()
  }, id)
  await tab.send("Input.insertText", { text })
}

// Runs in the page while the form is open, and checks that nothing is hard to use.
function hardToUse(expect) {
  expect(!all("html, dialog, #sheet").some(scrollsSideways), "it scrolls sideways")
  expect(all(".tally, .buttons button").every(isInSight), "the total or a button is out of sight")
  expect(all(".fault").every(isInSight), "an explanation is out of sight")
  expect(Math.min(...all("dialog *").map(fontSizeOf)) >= 10, "some writing is under 10 px")

  // The tick box is tapped by its label, which holds it.
  for (const control of all("dialog :is(input:not(#no-meat), button, .no-meat)")) {
    control.scrollIntoView({ block: "nearest" })
    expect(isInSight(control), "a control can't be reached")
    expect(Math.min(box(control).width, box(control).height) >= 43.5, "a control is too small to tap")
    expect(!scrollsSideways(control), "a name isn't shown whole")
  }
}

const topOfShow = tab => tab.run(() => box(document.querySelector("#show")).y)

async function checkWindow(tab, device) {
  const where = nameOfWindow(device)
  await tab.open(1, device)
  await tab.press(openForm)
  await tab.check(`${where}, with three blank lines`, hardToUse)

  await tab.open(fullOrder, device)
  await tab.press(openForm)
  await tab.check(where, hardToUse)

  await retype(tab, "box-name-6", "café")
  await retype(tab, "box-pence-6", "12")
  await tab.press(startShow)
  await tab.check(`${where}, with mistakes`, hardToUse)

  await retype(tab, "box-name-6", "cake")
  await retype(tab, "box-pence-6", "2")
  await tab.press(startShow)
  assert(Math.abs(await topOfShow(tab)) < 1, `${where}: it doesn't start at the empty ring`)

  await tab.open(needsMeat(10), device)
  await tab.press(openForm, "#no-meat", startShow)
  assert.equal(await tab.run(() => all(".fault").length), 1, where)
  await tab.check(`${where}, with the tick refused`, hardToUse)
}

// The scroll bar can still be dragged while the form is open.
async function checkCancelling(tab, button) {
  await tab.open(1, laptop)
  await tab.press(button)
  const top = await topOfShow(tab)
  await tab.run(() => scrollTo(0, 5000))
  await tab.settle()
  await tab.press(".buttons button:last-child")
  assert.equal(await topOfShow(tab), top, `cancelling doesn't return to ${button}`)
}

await withTab(async tab => {
  for (const mobile of [true, false]) {
    for (const [width, height] of sizes) {
      await checkWindow(tab, { width, height, mobile, deviceScaleFactor: 1 })
    }
  }

  await checkCancelling(tab, openForm)
  await checkCancelling(tab, ".encore button:last-child")
}, { isForPhotographs: false })
