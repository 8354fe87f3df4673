#!/usr/bin/env node
// Checks that the page fits each supported screen. A page test can't change the browser's font.
import { withChromium } from "./support/chromium.mjs"
import { expect, isInside, openGame } from "./support/game.mjs"

const smallest = [
  { width: 320, height: 568, font: 16, isTouch: true },
  { width: 390, height: 664, font: 20, isTouch: true },
  { width: 390, height: 664, font: 24, isTouch: true },
]

const windowOf = ({ width, height }) => ({ left: 0, top: 0, right: width, bottom: height })
const nameOf = ({ width, height, font }) => `at ${width} by ${height} with a ${font} px font`

// Opens each lesson in turn, and names those whose words leave the forest.
async function strayLessons(game) {
  const strays = []
  for (let card = 1; card <= 8; card++) {
    await game.click(`.animal:nth-child(${card})`)
    const [stage, words] = [await game.box("#stage"), await game.inkOf(".lesson p")]
    if (words.length === 0 || !words.every((line) => isInside(line, stage))) strays.push(`lesson ${card}`)
  }
  return strays
}

async function checkLessonsAndButtons(game, device) {
  expect(`${nameOf(device)}, each lesson is inside the forest`, true, await strayLessons(game))
  const buttons = await game.boxes("header button")
  expect("all three buttons are on the screen", buttons.filter((box) => isInside(box, windowOf(device))).length === 3)
  for (const [label, dialog] of [["Pause", "Paused"], ["How to play", "How to play"]]) {
    await game.click(`button[aria-label="${label}"]`)
    expect(`a tap on ${label} works`, await game.box(`dialog[aria-label="${dialog}"]`))
    await game.ask(() => document.querySelector("dialog .primary").scrollIntoView())
    await game.click("dialog .primary")
  }
  await game.click(`[aria-label="Unmute"]`)
  expect("a tap on Unmute works", await game.box(`[aria-label="Mute"]`))
}

async function checkLongCaption(game, device) {
  const { height } = await game.box("#stage")
  await game.click(".animal.voice-dove")
  for (const start of [1200, 7200, 13_200, 19_200]) {
    await game.waitUntil(start)
    await game.sing([60, 60], 3000)
  }
  await game.waitUntil(26_000)
  const [caption, room] = [await game.text(".caption"), await game.box(".caption")]
  expect(
    `${nameOf(device)}, the caption says "${caption}"`,
    /Dove: call higher, go down then up, be quicker\. The .* broke in .* the beat is lost\.$/.test(caption),
  )
  const words = await game.inkOf(".caption")
  expect("all of it can be read", isInside(room, windowOf(device)) && words.every((line) => isInside(line, room)))
  expect("the forest is as high as it was at daybreak", (await game.box("#stage")).height === height)
}

await withChromium(async (send, address) => {
  for (const device of smallest) {
    for (const check of [checkLessonsAndButtons, checkLongCaption]) {
      const game = await openGame(send, address, device)
      await game.join()
      await check(game, device)
    }
  }
})
