// How the scripts report what they find, and compare the boxes that things are drawn in.

export function expectNoFailures(what, failures) {
  if (failures.length > 0) throw new Error([`expected that ${what}`, ...failures].join("\n  "))
  console.log(`ok: ${what}`)
}

export const expect = (what, isTrue) => expectNoFailures(what, isTrue ? [] : ["but it wasn't so"])

export const nameOf = ({ width, height, font }) => `at ${width} by ${height} with a ${font} px font`

export const windowOf = ({ width, height }) => ({ left: 0, top: 0, right: width, bottom: height })

export const middleOf = ({ x, y, width, height }) => ({ x: x + width / 2, y: y + height / 2 })

// The browser rounds each edge, so boxes may cross by this many pixels and still only touch.
const rounding = 0.1

export const isInside = (inner, outer) =>
  Math.max(outer.left - inner.left, outer.top - inner.top, inner.right - outer.right, inner.bottom - outer.bottom) < rounding

export const overlap = (one, other) =>
  Math.min(one.right, other.right) - Math.max(one.left, other.left) > rounding &&
  Math.min(one.bottom, other.bottom) - Math.max(one.top, other.top) > rounding
