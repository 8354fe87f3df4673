#!/usr/bin/env node
// Looks at the pixels of an open lesson on a phone's screen, which a page test can't.
import { expect } from "./support/checks.mjs"
import { withGame } from "./support/game.mjs"

const phone = { width: 390, height: 800, scale: 2, isTouch: true }

// This runs in the page, and gives it functions that judge the latest screenshot.
function addEyes() {
  let image, letters
  const colorAt = (x, y) => [0, 1, 2].map((channel) => image.data[4 * (y * image.width + x) + channel])
  const isAlike = (one, other) => one.every((level, i) => Math.abs(level - other[i]) <= 24)
  const channels = (color) => color.match(/\d+/g).slice(0, 3).map(Number)

  window.see = async (png) => {
    image = await pixelsOf(png)
  }

  // Remembers each pixel that's in a letter or beside one, since a word needs both to be read.
  window.learnLetters = () => {
    letters = []
    for (const words of document.querySelectorAll(".lesson p > *")) {
      const ink = channels(getComputedStyle(words).color)
      const [left, top, right, bottom] = ["left", "top", "right", "bottom"].map((side) =>
        Math.round(words.getBoundingClientRect()[side] * devicePixelRatio),
      )
      for (let y = top; y < bottom; y++) {
        for (let x = left; x < right; x++) {
          if (!isAlike(colorAt(x, y), ink)) continue
          for (const [across, down] of [[0, 0], [-2, 0], [2, 0], [0, -2], [0, 2]]) {
            letters.push([x + across, y + down, colorAt(x + across, y + down)])
          }
        }
      }
    }
    return letters.length
  }

  window.spoiledShare = () => letters.filter(([x, y, color]) => !isAlike(colorAt(x, y), color)).length / letters.length

  const lastCall = () => [...document.querySelectorAll(".voice-player .ribbon")].at(-1)?.getBoundingClientRect()
  window.callReaches = (x) => lastCall()?.left < x
  window.colorOfCall = (x) =>
    String(colorAt(x * devicePixelRatio, Math.round((lastCall().top + lastCall().height / 4) * devicePixelRatio)))
}

async function checkLesson(game) {
  const look = async () => game.ask((png) => see(png), await game.screenshot())
  const showCalls = (visibility) =>
    game.ask((visibility) => (document.querySelector(".picture").style.visibility = visibility), visibility)

  let worst = 0
  async function watchUntil(question) {
    do {
      await game.wait(400)
      await look()
      worst = Math.max(worst, await game.ask(() => spoiledShare()))
    } while (!(await game.ask(question)))
  }

  // Holds a level call until it's well into the lesson's words, and gives its color there.
  async function holdCall(hertz) {
    const point = await game.pointAt(hertz)
    await game.pointer("down", point)
    await game.wait(200)
    await watchUntil(() => callReaches(110))
    const color = await game.ask(() => colorOfCall(140))
    await game.pointer("up", point)
    return color
  }

  await game.join()
  await game.click(".animal.voice-owl")

  // The letters are learned with nothing but the lesson behind them.
  await showCalls("hidden")
  await look()
  expect("the lesson has letters", (await game.ask(() => learnLetters())) > 5000)
  await showCalls("")

  // The owl and the toad call first. Then come calls above the lesson, in it above its words, and
  // right through its title and its small print.
  await watchUntil(() => document.querySelector(".voice-owl .ribbon")?.getBoundingClientRect().left < 60)
  const [outside, inside] = [await holdCall(1000), await holdCall(480)]
  for (const hertz of [345, 250]) await holdCall(hertz)
  expect(`a call is as bright in the lesson as outside, at ${inside}`, inside === outside && inside === "255,246,224")
  expect(`no call spoils the letters, at worst ${(100 * worst).toFixed(2)}% of their pixels`, worst < 0.001)
}

await withGame(async (open) => checkLesson(await open({ ...phone, prepare: addEyes })))
