// The places at which seed 1's show is photographed, and what a visitor should find at each.
import { all, box } from "./in-page.mjs"

// The prices are in pence, and were copied from the bill by hand.
export const bill = [
  ["1 lb tea", 34], ["1 lb bacon", 20], ["1 doz candles", 9], ["1 jar pickles", 11],
  ["3 tins sardines", 13], ["1 tin treacle", 7], ["1 lb coffee", 24], ["1 qt vinegar", 5],
  ["1 doz eggs", 20], ["2 lb cheese", 22], ["1 lb ham", 27], ["3 bars soap", 11],
  ["2 tins peaches", 17], ["1 tin mustard", 6], ["2 lb currants", 13], ["1 box matches", 1],
].map(([ware, price]) => ({ ware, price, shillings: Math.floor(price / 12), pence: price % 12 }))

// A stop is `past` the call of a `line`, in hundredths of the window's height. By then so many
// lines are `priced`, and the `company` has so many pounds, shillings and pence.
function stopsAt(line) {
  const sum = bill.slice(0, line).reduce((sum, { price }) => sum + price, 0)
  const settled = [0, Math.floor(sum / 12), sum % 12]
  const joined = [0, settled[1] + bill[line].shillings, settled[2] + bill[line].pence]
  return [
    { name: `${bill[line].ware} is called`, line, past: 40, priced: line, company: settled },
    { name: `${bill[line].ware} has run in`, line, past: 46, priced: line + 1, company: joined },
  ]
}

export const finale = [
  { name: "the trembling", line: 15, past: -60, priced: 15, company: [0, 19, 11] },
  { name: "the matches are remembered", line: 15, past: 70, priced: 15, company: [0, 19, 11] },
  { name: "the ladder", line: 15, past: 210, priced: 16, company: [0, 19, 12] },
  { name: "the twentieth shilling", line: 15, past: 439, priced: 16, company: [0, 20, 0] },
  { name: "the Pound", line: 15, past: 640, priced: 16, company: [1, 0, 0] },
  { name: "the end", line: 15, past: 740, priced: 16, company: [1, 0, 0] },
]

// These catch the company on the move, before any of the line's pennies have tumbled.
export const midMoves = [
  { ...stopsAt(0)[1], name: "the tea's pennies are climbing", past: 108 },
  { ...stopsAt(6)[1], name: "the coffee's shillings are passing the tower", past: 63 },
  { ...stopsAt(8)[1], name: "the eggs' shilling is passing the pyramid", past: 62 },
]

export const everyWare = bill.slice(0, -1).flatMap((_, line) => stopsAt(line))
export const someWares = [...stopsAt(1), ...stopsAt(10)]

// Scrolls to a stop, and waits until the ring and the bill have stopped changing.
export function scrollTo(tab, { line, past }) {
  return tab.run(async (line, past) => {
    const acts = all(".act")
    const call = acts.filter(act => act.querySelector(".price"))[line]
    const length = acts
      .slice(0, acts.indexOf(call))
      .reduce((sum, act) => sum + parseFloat(act.style.getPropertyValue("--length")), past)
    const start = box(document.querySelector("#show")).y
    const pinned = document.querySelector("#pinned")
    scrollBy(0, Math.round(start + length * pinned.offsetHeight / 100))

    for (let stillFrames = 0; stillFrames < 6; stillFrames++) {
      const before = pinned.innerHTML
      await new Promise(requestAnimationFrame)
      if (pinned.innerHTML !== before) stillFrames = 0
    }
  }, line, past)
}
