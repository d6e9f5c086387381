// Reads lettering from a photograph, by its likeness to the specimens in test/specimens.
import { readFileSync } from "node:fs"
import { difference } from "./picture.mjs"

const [columns, rows] = [9, 9]

// A specimen's marks run from bare paper to solid ink.
const marks = ".+#"

// Anything less like its best specimen than this is illegible.
const leastLikeness = 0.7

// A sheet has bands of specimens side by side, each under the character that it shows. They were
// traced from the page and checked by eye. If you recut a letter, redraw its specimen.
export function specimens(name) {
  const sheet = readFileSync(new URL(`../specimens/${name}.txt`, import.meta.url), "utf8")
  return sheet.trimEnd().split("\n\n").flatMap(band => {
    const [characters, ...lines] = band.split("\n").map(line => line.trim().split(/ +/))
    return characters.map((character, at) => ({
      character,
      shape: normalised(lines.flatMap(line => [...line[at]].map(mark => marks.indexOf(mark)))),
    }))
  })
}

// Photographs the page, and returns a function that gives the letters in each match for a selector.
export async function lookAtLettering(tab) {
  // Joined letters reach into each other's boxes, so every other one is photographed apart.
  const picture = await tab.photograph()
  const inks = []
  for (const turn of ["odd", "even"]) {
    const letters = `:is(.handwriting, .face) path:nth-child(${turn})`
    inks.push(difference(picture, await tab.photographWithout(letters)))
  }

  return async selector => (await tab.find(selector, "path")).map(({ parts }) =>
    parts.map((box, at) => (box.width === 0 ? "space" : shapeIn(inks[at % 2], box))))
}

// An illegible character is read as "?".
export function read(letters, alphabet) {
  return letters.map(shape => {
    if (shape === "space") return " "
    const scores = alphabet.map(specimen => likeness(shape, specimen.shape))
    const best = Math.max(...scores)
    return best >= leastLikeness ? alphabet[scores.indexOf(best)].character : "?"
  }).join("")
}

// Returns how much ink is in each cell of a grid that's laid over the box.
function shapeIn(inkIn, box) {
  // A dash has next to no height, so it gets a square.
  const span = box.height < box.width / 3 ? box.width : box.height
  const top = box.y + (box.height - span) / 2
  const [width, height] = [box.width / columns, span / rows]
  return normalised(Array.from({ length: columns * rows }, (_, cell) => {
    const [column, row] = [cell % columns, Math.floor(cell / columns)]
    return inkIn({ x: box.x + column * width, y: top + row * height, width, height })
  }))
}

// Takes out how heavy the ink is, and leaves only where it lies.
function normalised(cells) {
  const mean = cells.reduce((sum, ink) => sum + ink) / cells.length
  const spread = Math.sqrt(cells.reduce((sum, ink) => sum + (ink - mean) ** 2, 0))
  return cells.map(ink => (spread > 0 ? (ink - mean) / spread : 0))
}

// This is the correlation of two shapes, which is 1 if they match and 0 if one is blank.
function likeness(one, other) {
  return one.reduce((sum, ink, at) => sum + ink * other[at], 0)
}
