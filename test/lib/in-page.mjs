// Helpers for code that runs in the page. Such code is sent there as text, so `Tab.run` sends these
// along under the same names. They may use each other, but nothing else that isn't exported.

export const all = (selector, within = document) => [...within.querySelectorAll(selector)]

export const box = element => element.getBoundingClientRect()

// These three compare boxes. Two are in line if one would meet the other by moving up or down.
export const isInLine = (a, b) => a.left < b.right && b.left < a.right

export const overlaps = (a, b) => isInLine(a, b) && a.top < b.bottom && b.top < a.bottom

// This looks only at the sides, and allows half a pixel for rounding.
export const isWithin = (inner, outer) =>
  inner.left >= outer.left - 0.5 && inner.right <= outer.right + 0.5

// An element is in sight if nothing covers or cuts off its top, its middle or its bottom.
export function isInSight(element) {
  const { left, top, right, bottom } = box(element)
  return left >= 0 && right <= innerWidth && [top + 2, (top + bottom) / 2, bottom - 2]
    .every(y => element.contains(document.elementFromPoint((left + right) / 2, y)))
}

export const scrollsSideways = element => element.scrollWidth > element.clientWidth

export const fontSizeOf = element => parseFloat(getComputedStyle(element).fontSize)

// Runs a check, and returns each different fault that it gave to `expect(isRight, fault)`.
export function faultsIn(check, ...values) {
  const faults = new Set()
  check((isRight, fault) => isRight || faults.add(fault), ...values)
  return [...faults]
}
