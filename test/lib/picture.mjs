// Finds what an element really paints, by comparing photographs with it and without it. One that's
// transparent, covered, off the screen or the colour of its background paints nothing.
import assert from "node:assert/strict"
import { inflateSync } from "node:zlib"

// A pixel is painted if its red, green or blue changes by this much, out of 255.
const leastContrast = 40

// Reads just the kind of PNG that Chromium writes for a quick screenshot.
export function decodePng(bytes) {
  const [width, height] = [bytes.readUInt32BE(16), bytes.readUInt32BE(20)]
  assert.deepEqual([bytes[24], bytes[25]], [8, 2], "a screenshot has 8 bits of red, green and blue")

  const chunks = []
  for (let at = 8; at < bytes.length; at += bytes.readUInt32BE(at) + 12) {
    const isData = bytes.toString("ascii", at + 4, at + 8) === "IDAT"
    if (isData) chunks.push(bytes.subarray(at + 8, at + 8 + bytes.readUInt32BE(at)))
  }

  const rows = inflateSync(Buffer.concat(chunks))
  const stride = 3 * width
  const pixels = new Uint8Array(stride * height)
  for (let y = 0; y < height; y++) {
    assert.equal(rows[y * (stride + 1)], 2, "each row is a difference from the one above")
    for (let at = y * stride; at < (y + 1) * stride; at++) {
      pixels[at] = rows[at + y + 1] + (y > 0 ? pixels[at - stride] : 0)
    }
  }

  return { width, height, pixels }
}

// Returns a function that gives the share of a box, from 0 to 1, in which two pictures differ.
export function difference(one, other) {
  const differsAt = (x, y) => {
    if (x < 0 || x >= one.width || y < 0 || y >= one.height) return false
    const red = 3 * (y * one.width + x)
    const change = at => Math.abs(one.pixels[at] - other.pixels[at])
    return Math.max(change(red), change(red + 1), change(red + 2)) >= leastContrast
  }

  return box => {
    let area = 0
    for (let y = Math.floor(box.y); y < box.y + box.height; y++) {
      for (let x = Math.floor(box.x); x < box.x + box.width; x++) {
        if (differsAt(x, y)) area += overlap(x, box.x, box.width) * overlap(y, box.y, box.height)
      }
    }

    return area > 0 ? area / (box.width * box.height) : 0
  }
}

// Returns a function that gives the most that two pictures differ in a box, as WCAG's contrast
// ratio, which runs from 1 to 21.
export function contrast(one, other) {
  return box => {
    let most = 1
    for (let y = Math.ceil(box.y); y < box.y + box.height; y++) {
      for (let x = Math.ceil(box.x); x < box.x + box.width; x++) {
        const ratio = (luminance(one, x, y) + 0.05) / (luminance(other, x, y) + 0.05)
        most = Math.max(most, ratio, 1 / ratio)
      }
    }

    return most
  }
}

// Returns a function that gives how many times more light a box has in the second picture.
export function brightening(one, other) {
  return box => {
    let [before, after] = [0, 0]
    for (let y = Math.ceil(box.y); y < box.y + box.height; y++) {
      for (let x = Math.ceil(box.x); x < box.x + box.width; x++) {
        before += luminance(one, x, y)
        after += luminance(other, x, y)
      }
    }

    return after / before
  }
}

function luminance({ width, pixels }, x, y) {
  const linear = channel => {
    const level = pixels[3 * (y * width + x) + channel] / 255
    return level <= 0.04045 ? level / 12.92 : ((level + 0.055) / 1.055) ** 2.4
  }

  return 0.2126 * linear(0) + 0.7152 * linear(1) + 0.0722 * linear(2)
}

function overlap(pixel, start, length) {
  return Math.min(pixel + 1, start + length) - Math.max(pixel, start)
}
