#!/usr/bin/env node
// Checks that a hasty hand loses nothing from the order form. The form moves between the two halves
// of a double press, so cases are drawn from every size of window, length of order and scrolling.
import assert from "node:assert/strict"
import { setTimeout as sleep } from "node:timers/promises"
import { laptop, withTab } from "./lib/browser.mjs"
import { all, box } from "./lib/in-page.mjs"
import { openForm } from "./lib/orders.mjs"
import { report } from "./lib/report.mjs"

const sizes = [[280, 480], [390, 800], [480, 320], [600, 700], [844, 390], [1280, 800], [1366, 650]]
const wares = "tea jam hat pins wool ink soda twine nails chalk".split(" ")

// At the first and the last of these, the cross is partly scrolled out of view.
const heights = [-0.02, 0.25, 0.5, 0.75, 1.02]

// The same cases are drawn on every run.
let state = 1
const below = limit => (state = state * 48271 % 2147483647) % limit
const oneOf = choices => choices[below(choices.length)]

// Each press is stamped with its time, so that a busy machine doesn't stretch the gap.
const hands = {
  async mouse(tab, { x, y }, clickCount, timestamp) {
    for (const type of ["mousePressed", "mouseReleased"]) {
      await tab.send("Input.dispatchMouseEvent", { type, x, y, button: "left", clickCount, timestamp })
    }
  },

  // If a mouse moves between its clicks, the browser doesn't count them as a pair.
  slippingMouse: (tab, point, _, timestamp) => hands.mouse(tab, point, 1, timestamp),

  async finger(tab, point, _, timestamp) {
    await tab.send("Input.dispatchTouchEvent", { type: "touchStart", touchPoints: [point], timestamp })
    await tab.send("Input.dispatchTouchEvent", { type: "touchEnd", touchPoints: [], timestamp })
  },

  async keyboard(tab, _, __, timestamp, autoRepeat = false) {
    const enter = { key: "Enter", windowsVirtualKeyCode: 13, timestamp }
    await tab.send("Input.dispatchKeyEvent", { ...enter, type: "keyDown", text: "\r", autoRepeat })
  },

  // A key that's held down repeats, however long it's been.
  heldKey: (tab, _, count, time) => hands.keyboard(tab, _, count, time + count - 1, count > 1),
}

// The form has this many frames to come to rest after a press.
const promptly = 3

// Presses twice near a control's right end, once it's scrolled `height` of the way down its view.
async function pressTwice(tab, hand, selector, height) {
  const { x, y, scrolled } = await tab.run((selector, height) => {
    const control = document.querySelector(selector)
    const sheet = control.closest("#sheet")
    const [scroller, view] = sheet ? [sheet, box(sheet)] : [window, { top: 0, height: innerHeight }]
    control.focus()
    scroller.scrollBy(0, box(control).top - view.top - height * (view.height - 44))
    return { x: box(control).right - 22, y: box(control).top + 22, scrolled: sheet?.scrollTop }
  }, selector, height)
  await tab.settle(promptly)

  const [start, gap] = [Date.now(), oneOf([60, 150, 280])]
  const slip = () => (["finger", "slippingMouse"].includes(hand) ? below(13) - 6 : 0)
  await hands[hand](tab, { x, y }, 1, start / 1000)
  await sleep(gap)
  await hands[hand](tab, { x: x + slip(), y: y + slip() }, 2, (start + gap) / 1000)
  await tab.settle(promptly)
  return scrolled
}

// Runs in the page, and returns all that a press could change.
function readForm() {
  const [sheet] = all("#sheet")
  if (!sheet) return { holds: "nothing, since it has closed" }

  const [view, focus] = [sheet, document.activeElement].map(box)
  const middle = (focus.top + focus.bottom) / 2
  return {
    holds: {
      lines: all("dialog li").map(line => all("input", line).map(input => input.value).join(".")),
      isTicked: all("#no-meat:checked").length > 0,
      faults: all(".fault").length,
      selected: String(getSelection()),
    },
    scrolled: sheet.scrollTop,
    furthest: sheet.scrollHeight - sheet.clientHeight,
    isFocusInView: sheet.contains(document.activeElement) && view.top < middle && middle < view.bottom,
    isTyping: document.activeElement.matches("input"),
  }
}

// Returns the order's lines.
async function openOrder(tab, hand, [width, height], count) {
  const lines = wares.slice(0, count).map((ware, at) => `${ware}.0.${at + 1}`)
  await tab.open({ order: lines.join("_") }, { ...laptop, width, height, mobile: hand === "finger" })
  await tab.send("Emulation.setTouchEmulationEnabled", { enabled: hand === "finger" })
  return lines
}

async function checkRemoval(tab, hand, size, count, line, height) {
  const lines = await openOrder(tab, hand, size, count)
  await tab.press(openForm)
  const scrolled = await pressTwice(tab, hand, `#line-${line} .remove`, height)
  const form = await tab.run(readForm)
  const right = { lines: lines.toSpliced(line, 1), isTicked: false, faults: 0, selected: "" }
  assert.deepEqual(form.holds, right, `the form holds ${JSON.stringify(form.holds)}`)
  assert(Math.abs(form.scrolled - Math.min(scrolled, form.furthest)) <= 1, "the form has scrolled")
  assert(form.isFocusInView, "the focus is out of view")
  assert(!form.isTyping, "the focus is in a box, which would bring up a phone's keyboard")
}

// The form opens under the pointer, so it gets the second half of a double press on its button.
async function checkOpening(tab, hand, size, height) {
  const lines = await openOrder(tab, hand, size, 4)
  await pressTwice(tab, hand, openForm, height)
  const { holds } = await tab.run(readForm)
  const right = { lines, isTicked: false, faults: 0, selected: "" }
  assert.deepEqual(holds, right, `the form holds ${JSON.stringify(holds)}`)
}

await withTab(async tab => {
  const attempt = (check, ...values) => check(tab, ...values).catch(error => {
    report(`${check.name} ${JSON.stringify(values)}`, error.message.split("\n")[0])
  })

  // This draws 42 removals.
  for (const size of sizes) {
    for (const hand of ["mouse", "slippingMouse", "finger", "finger", "keyboard", "heldKey"]) {
      const count = oneOf([2, 3 + below(7), 3 + below(7), 10])
      const line = oneOf([0, below(count), count - 1])
      await attempt(checkRemoval, hand, size, count, line, oneOf(heights))
    }
  }

  // In this window, the form's crosses are in line with that button.
  for (let step = 1; step < 10; step++) {
    await attempt(checkOpening, oneOf(["mouse", "finger"]), [390, 800], step / 10)
  }
}, { isForPhotographs: false })
