#!/usr/bin/env node
// Looks at the pixels of an open lesson on a phone's screen, which a page test can't.
import { setTimeout as sleep } from "node:timers/promises"
import { controlsOf, withChromium } from "./support/chromium.mjs"

const screen = { width: 390, height: 800, deviceScaleFactor: 2, mobile: true }

// This runs in the page, and gives it functions that judge the latest screenshot.
function addEyes() {
  let image, letters
  const colorAt = (x, y) => [0, 1, 2].map((channel) => image.data[4 * (y * image.width + x) + channel])
  const isAlike = (one, other) => one.every((level, i) => Math.abs(level - other[i]) <= 24)
  const channels = (color) => color.match(/\d+/g).slice(0, 3).map(Number)

  window.see = async (png) => {
    const bitmap = await createImageBitmap(new Blob([Uint8Array.from(atob(png), (c) => c.charCodeAt(0))]))
    const context = new OffscreenCanvas(bitmap.width, bitmap.height).getContext("2d")
    context.drawImage(bitmap, 0, 0)
    image = context.getImageData(0, 0, bitmap.width, bitmap.height)
  }

  // Remembers each pixel that's in a letter or beside one, since a word needs both to be read.
  window.learnLetters = () => {
    letters = []
    for (const words of document.querySelectorAll(".lesson p > *")) {
      const ink = channels(getComputedStyle(words).color)
      const [left, top, right, bottom] = ["left", "top", "right", "bottom"].map((side) =>
        Math.round(words.getBoundingClientRect()[side] * devicePixelRatio),
      )
      for (let y = top; y < bottom; y++) {
        for (let x = left; x < right; x++) {
          if (!isAlike(colorAt(x, y), ink)) continue
          for (const [across, down] of [[0, 0], [-2, 0], [2, 0], [0, -2], [0, 2]]) {
            letters.push([x + across, y + down, colorAt(x + across, y + down)])
          }
        }
      }
    }
    return letters.length
  }

  window.spoiledShare = () => letters.filter(([x, y, color]) => !isAlike(colorAt(x, y), color)).length / letters.length

  const lastCall = () => [...document.querySelectorAll(".voice-player .ribbon")].at(-1)?.getBoundingClientRect()
  window.callReaches = (x) => lastCall()?.left < x
  window.colorOfCall = (x) =>
    String(colorAt(x * devicePixelRatio, Math.round((lastCall().top + lastCall().height / 4) * devicePixelRatio)))
}

async function watch(send, address) {
  const { run, button, click, mouse } = controlsOf(send)
  function expect(what, isTrue) {
    if (!isTrue) throw new Error(`expected that ${what}`)
    console.log(`ok: ${what}`)
  }

  async function look() {
    const { data } = await send("Page.captureScreenshot", { optimizeForSpeed: true })
    await send("Runtime.evaluate", { expression: `see("${data}")`, awaitPromise: true })
  }

  let worst = 0
  async function watchUntil(expression) {
    do {
      await sleep(400)
      await look()
      worst = Math.max(worst, await run("spoiledShare()"))
    } while (!(await run(expression)))
  }

  // Holds a level call until it's well into the lesson's words, and gives its color there.
  async function colorOfCall(hertz) {
    await mouse("mousePressed", hertz)
    await sleep(200)
    await watchUntil("callReaches(110)")
    await look()
    const color = await run("colorOfCall(140)")
    await mouse("mouseReleased", hertz)
    return color
  }

  await send("Emulation.setDeviceMetricsOverride", screen)
  await send("Page.enable")
  await send("Page.addScriptToEvaluateOnNewDocument", { source: `(${addEyes})()` })
  await send("Page.navigate", { url: address })
  while (!(await run(`!!${button("Join muted")}`))) await sleep(50)
  await click("Join muted")
  await click("Moss Owl")
  while (!(await run(`!!document.querySelector(".lesson")`))) await sleep(50)

  // The letters are learned with nothing but the lesson behind them.
  await run(`document.querySelector(".picture").style.visibility = "hidden"`)
  await look()
  expect("the lesson has letters", (await run("learnLetters()")) > 5000)
  await run(`document.querySelector(".picture").style.visibility = ""`)

  // The owl and the toad call first. Then come calls above the lesson, in it above its words, and
  // right through its title and its small print.
  await watchUntil(`document.querySelector(".voice-owl .ribbon")?.getBoundingClientRect().left < 60`)
  const [outside, inside] = [await colorOfCall(1000), await colorOfCall(480)]
  for (const hertz of [345, 250]) await colorOfCall(hertz)
  expect(`a call is as bright in the lesson as outside, at ${inside}`, inside === outside && inside === "255,246,224")
  expect(`no call spoils the letters, at worst ${(100 * worst).toFixed(2)}% of their pixels`, worst < 0.001)
}

await withChromium(watch)
