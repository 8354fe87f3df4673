#!/usr/bin/env node
// Checks that the page fits each supported screen. A page test can't change the browser's font.
import { expect, expectNoFailures, isInside, nameOf, windowOf } from "./support/checks.mjs"
import { withGame } from "./support/game.mjs"

const smallest = [
  { width: 320, height: 568, font: 16, isTouch: true },
  { width: 390, height: 664, font: 20, isTouch: true },
  { width: 390, height: 664, font: 24, isTouch: true },
]

// Opens each lesson in turn, and names those whose words leave the forest.
async function strayLessons(game) {
  const strays = []
  for (let card = 1; card <= 8; card++) {
    await game.click(`.animal:nth-child(${card})`)
    const [stage, words] = [await game.box("#stage"), await game.inkOf(".lesson p")]
    if (words.length === 0 || !words.every((line) => isInside(line, stage))) strays.push(`lesson ${card}`)
  }
  return strays
}

async function checkLessonsAndButtons(game, device) {
  await game.join()
  expectNoFailures(`${nameOf(device)}, each lesson is inside the forest`, await strayLessons(game))
  const buttons = await game.boxes("header button")
  expect("all three buttons are on the screen", buttons.filter((box) => isInside(box, windowOf(device))).length === 3)
  expect("each is big enough for a finger", buttons.every((box) => Math.min(box.width, box.height) >= 44))
  for (const [label, dialog] of [["Pause", "Paused"], ["How to play", "How to play"]]) {
    await game.click(`button[aria-label="${label}"]`)
    expect(`a tap on ${label} works`, await game.box(`dialog[aria-label="${dialog}"]`))
    await game.ask(() => document.querySelector("dialog .primary").scrollIntoView())
    await game.click("dialog .primary")
  }
  await game.click(`[aria-label="Unmute"]`)
  expect("a tap on Unmute works", await game.box(`[aria-label="Mute"]`))
}

async function checkLongCaption(game, device) {
  await game.join()
  const { height } = await game.box("#stage")
  await game.click(".animal.voice-dove")
  for (const start of [1200, 7200, 13_200, 19_200]) {
    await game.waitUntil(start)
    await game.sing([60, 60], 3000)
  }
  await game.waitUntil(26_000)
  const [caption, room] = [await game.text(".caption"), await game.box(".caption")]
  expect(
    `${nameOf(device)}, the caption says "${caption}"`,
    /Dove: call higher, go down then up, be quicker\. The .* broke in .* the beat is lost\.$/.test(caption),
  )
  const words = await game.inkOf(".caption")
  expect("all of it can be read", isInside(room, windowOf(device)) && words.every((line) => isInside(line, room)))
  expect("the forest is as high as it was at daybreak", (await game.box("#stage")).height === height)
}

// The widest figures, and the wordiest halves of a caption, which play would take minutes to reach.
const widestFigures = { "#score b": "230.0 s", "#beat b": "12.0 s" }
const wordyCalls = [
  "Your wavering whistle lasted 8.0 s. For the Ember Howler: call lower, go up then down, be quicker.",
  "Your dipping whine lasted 0.1 s. For the Tinsel Wren: call lower, wobble up and down, take longer.",
  "Your rising whistle lasted 0.9 s. The Ladderbill answered you! For the Thimble Bat: call higher.",
]
const wordyTimings = [
  "The Ember Howler broke in after a solo of 0.8 s, too short to count. You were early, but that set a new beat.",
  "The Glass Cicada broke in after a solo of 0.8 s, too short to count. Now you're late, and the beat is lost.",
]

// Names whatever doesn't fit the screen, whichever lesson, figures and caption it shows.
async function misfits(game, screen) {
  const show = (texts) =>
    game.ask((texts) => {
      for (const selector in texts) document.querySelector(selector).firstChild.data = texts[selector]
    }, texts)
  await show({ "#score b": "0.0 s", "#beat b": "3.0 s", ".caption span": "", ".timing": "" })
  const { height } = await game.box("#stage")
  const found = await strayLessons(game)
  for (const call of wordyCalls) {
    for (const timing of wordyTimings) {
      await show({ ...widestFigures, ".caption span": call, ".timing": timing })
      const room = await game.box(".caption")
      if (!(await game.inkOf(".caption")).every((line) => isInside(line, room))) found.push("the caption's words")
      if ((await game.box("#stage")).height !== height) found.push("the forest's height")
    }
  }
  for (const part of ["header button", "header p", ".caption", ".animal"]) {
    const boxes = [...(await game.boxes(part)), ...(await game.inkOf(part))]
    if (!boxes.every((box) => isInside(box, windowOf(screen)))) found.push(part)
  }
  const cards = await game.boxes(".animal")
  if (!(await game.inkOf(".animal")).every((line) => cards.some((card) => isInside(line, card)))) found.push("a name")
  await show({ ".caption span": wordyCalls[0].repeat(9) })
  if ((await game.box("#stage")).height !== height) found.push("the forest's height, with any caption at all")
  return [...new Set(found)]
}

// Each font is tried on its narrowest screen, and on those where the page changes its layout.
async function checkEveryScreen(open) {
  const failures = [], textSizes = {}
  for (const font of [16, 17, 20, 24]) {
    const game = await open({ ...smallest[2], font })
    await game.join()
    for (const start of [1000, 5000, 9000]) await game.waitUntil(start).then(() => game.sing([60, 60], 100))
    const widths = new Set([390, 430, 600, 700, 820, ...[24, 43.75, 51.25, 58.75, 77.5].map((ems) => Math.ceil(ems * font))])
    const screens = [...widths].filter((width) => width >= 390).map((width) => ({ width, height: Math.max(width, 664) }))
    if (font === 16) screens.push(...[320, 344, 360, 375].map((width) => ({ width, height: 568 })))
    for (const screen of screens) {
      await game.resize(screen.width, screen.height)
      const found = await misfits(game, screen)
      const sizes = await game.ask(() =>
        ["#score", ".caption", ".lesson strong"].map((part) => parseFloat(getComputedStyle(document.querySelector(part)).fontSize)),
      )
      const smaller = textSizes[screen.width]
      if (smaller?.font < font && sizes.some((size, i) => size <= smaller.sizes[i])) found.push("text that's no larger")
      textSizes[screen.width] = { font, sizes }
      if (found.length > 0) failures.push(`${nameOf({ ...screen, font })}: ${found.join("; ")}`)
    }
  }
  expectNoFailures("everything fits every supported screen", failures)
}

// Whatever is in the welcome or a dialog can be scrolled to, and pressed there.
async function checkWelcomeAndDialogs(game, device) {
  const outOfReach = (selector) =>
    game.ask((selector) => {
      const isReached = (element) => {
        element.scrollIntoView({ block: "center", inline: "center" })
        const { x, y, width, height } = element.getBoundingClientRect()
        return element.contains(document.elementFromPoint(x + width / 2, y + height / 2))
      }
      return [...document.querySelectorAll(selector)].filter((it) => !isReached(it)).map((it) => it.textContent)
    }, selector)
  const joins = await game.boxes(".welcome button")
  expect("the buttons that join show at once", joins.every((box) => isInside(box, windowOf(device))))
  const failures = await outOfReach(".welcome > *, .welcome button")
  await game.join()
  for (const key of ["p", "?"]) {
    await game.key("keyDown", key)
    if (!isInside(await game.box("dialog"), windowOf(device))) failures.push(`the dialog that ${key} opens`)
    failures.push(...(await outOfReach("dialog button")))
    await game.click("dialog .primary")
  }
  expectNoFailures(`${nameOf(device)}, all of the welcome and the dialogs is in reach`, failures)
}

await withGame(async (open) => {
  await checkEveryScreen(open)
  for (const device of smallest) {
    for (const check of [checkWelcomeAndDialogs, checkLessonsAndButtons, checkLongCaption]) {
      await check(await open(device), device)
    }
  }
})
