#!/usr/bin/env node
// Looks at the page's pixels in high-contrast themes, which a page test can't turn on.
import { expect, expectNoFailures } from "./support/checks.mjs"
import { desktop, withGame } from "./support/game.mjs"

// This runs in the page. It gives the contrast between two screenshots at each pixel of a box.
async function contrasts(pngs, box) {
  const linear = (level) => (level <= 10 ? level / 3294.6 : ((level / 255 + 0.055) / 1.055) ** 2.4)
  async function luminances(png) {
    const { data } = await pixelsOf(png, box)
    const at = (i) => 0.2126 * linear(data[i]) + 0.7152 * linear(data[i + 1]) + 0.0722 * linear(data[i + 2])
    return Array.from({ length: data.length / 4 }, (_, pixel) => at(4 * pixel) + 0.05)
  }
  const [one, other] = await Promise.all(pngs.map(luminances))
  return one.map((level, i) => Math.max(level / other[i], other[i] / level))
}

// The contrast of each part with what's behind it, which ten of its pixels or more have to reach.
async function contrastsOf(game, selector) {
  const boxes = await game.boxes(selector)
  const restyle = (style) =>
    game.ask((selector, style) => document.querySelectorAll(selector).forEach((it) => Object.assign(it.style, style)), selector, style)
  const shown = await game.screenshot()
  await restyle({ visibility: "hidden" })
  const hidden = await game.screenshot()
  await restyle({ visibility: "" })
  const found = []
  for (const box of boxes) found.push((await game.ask(contrasts, [shown, hidden], box)).sort((a, b) => b - a)[9])
  return found
}

async function slideThreeTimes(game) {
  await game.join()
  await game.click(".animal.voice-dove")
  for (const start of [1000, 5000, 9000]) {
    await game.waitUntil(start)
    await game.sing([640, 1319], 1500)
  }
  await game.waitUntil(12_000)
}

async function checkContrast(game, theme) {
  async function expectContrast(what, selector, count, least) {
    const found = await contrastsOf(game, selector)
    const figures = found.map((ratio) => ratio.toFixed(1)).join(", ")
    expect(`in a ${theme} theme, ${what} can be seen, at ${figures} to 1`, found.length === count && found.every((ratio) => ratio >= least))
  }

  await slideThreeTimes(game)
  await expectContrast("the calls", ".voice-player .ribbon", 3, 3)
  await expectContrast("the cue's bar", ".cue .bar", 1, 3)
  await expectContrast("the Dove's name", ".animal.voice-dove strong", 1, 4.5)
  await game.key("keyDown", "p")
  await expectContrast("the calls in the chart", ".strokes", 1, 3)
  expect("the chart has all three", (await game.ask(() => document.querySelector(".strokes").getAttribute("d"))).split("M").length === 4)
}

// Whatever is drawn in the forest, a card, the chart or the help's key has to look as it usually does.
async function checkSameAsUsual(game) {
  const failures = []
  async function compare(selector, margin = 1) {
    await game.setTheme(undefined)
    const boxes = await game.boxes(selector)
    const usual = await game.screenshot()
    if (boxes.length === 0) failures.push(`${selector} is missing`)
    for (const theme of ["light", "dark"]) {
      await game.setTheme(theme)
      await game.boxes(selector)
      const forced = await game.screenshot()
      let changed = 0
      for (const { x, y, width, height } of boxes) {
        const inner = { x: x + margin, y: y + margin, width: width - 2 * margin, height: height - 2 * margin }
        changed += await game.ask(`async (...it) => (await (${contrasts})(...it)).filter((ratio) => ratio > 1.1).length`, [usual, forced], inner)
      }
      if (changed > 0) failures.push(`${changed} pixels of ${selector} differ in a ${theme} theme`)
    }
  }

  // Two calls on the beat bring a solo that counts and one that doesn't, and the last is still going on.
  await slideThreeTimes(game)
  await game.waitUntil(13_000)
  await game.sing([60, 60], 500)
  await game.waitUntil(17_000)
  await game.pointer("down", await game.pointAt(60))
  await game.wait(1500)
  for (const part of [".solo.counted", ".solo:not(.counted)", ".lesson", ".seal", ".cue"]) {
    if (!(await game.box(part))) failures.push(`${part} is missing`)
  }
  await compare("#stage")
  await compare(".animal", 0)
  await game.key("keyDown", "p")
  await compare("figure svg", 4)
  await game.key("keyDown", "p")
  await game.key("keyDown", "?")
  await game.ask(() => document.querySelector(".help ul").scrollIntoView({ block: "center" }))
  await compare(".help li svg")
  expectNoFailures("the pictures and the cards keep their colors in both themes", failures)
}

await withGame(async (open) => {
  for (const theme of ["light", "dark"]) await checkContrast(await open({ ...desktop, theme }), theme)
  await checkSameAsUsual(await open(desktop))
})
