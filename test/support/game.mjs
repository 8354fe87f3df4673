// Plays the built page in Chromium, on a device of a script's choice.
import { setTimeout as sleep } from "node:timers/promises"
import { middleOf } from "./checks.mjs"
import { withChromium } from "./chromium.mjs"

export const desktop = { width: 1280, height: 720 }

// This runs in the page. It takes over its frames and timers, and makes every morning the same.
function holdClock() {
  let seed = 1
  crypto.getRandomValues = (numbers) => {
    const bytes = new Uint8Array(numbers.buffer, numbers.byteOffset, numbers.byteLength)
    bytes.set(bytes.map(() => (seed = (seed * 48271) % 2147483647)))
    return numbers
  }

  let now = 0, lastId = 0
  const waiting = new Map()
  const schedule = (due, callback) => (waiting.set(++lastId, { due, callback }), lastId)
  performance.now = () => now
  window.requestAnimationFrame = (callback) => schedule(now, () => callback(now))
  window.setTimeout = (callback, delay = 0) => schedule(now + delay, callback)
  window.cancelAnimationFrame = window.clearTimeout = (id) => waiting.delete(id)

  window.pass = async (milliseconds) => {
    const end = now + milliseconds
    do {
      now = Math.min(now + 100, end)
      for (const [id, { due, callback }] of [...waiting]) {
        if (due <= now && waiting.delete(id)) callback()
      }
      await scheduler.postTask(() => {})
    } while (now < end)
  }
}

// This runs in the page. It gives a script's questions the pixels of a screenshot, or of a box in it.
function addPixelsOf() {
  window.pixelsOf = async (png, box) => {
    const bitmap = await createImageBitmap(new Blob([Uint8Array.from(atob(png), (c) => c.charCodeAt(0))]))
    const context = new OffscreenCanvas(bitmap.width, bitmap.height).getContext("2d")
    context.drawImage(bitmap, 0, 0)
    const { x = 0, y = 0, width, height } = box ?? bitmap
    return context.getImageData(x, y, width, height)
  }
}

function removeSound() {
  delete window.AudioContext
}

// Calls `play` with a function that opens the welcome afresh on a device, and gives its controls.
export const withGame = (play) => withChromium((send, address) => play((device) => openGame(send, address, device)))

// `scale` is the screen's pixels to each of the page's, and `theme` is a high-contrast one, light or
// dark. `prepare` is a function to run in the page before it loads.
//
// Sound plays in real time, so a device that `hasSound` has a real clock. On any other, the clock
// moves only while a script waits.
async function openGame(send, address, device) {
  const { width, height, scale = 1, font = 16, isTouch = false, theme, hasSound = false, prepare = () => {} } = device
  await send("Page.enable")
  await send("Page.setFontSizes", { fontSizes: { standard: font } })
  await send("Emulation.setTouchEmulationEnabled", { enabled: isTouch })
  const setTheme = (theme) =>
    send("Emulation.setEmulatedMedia", {
      features: theme ? [{ name: "forced-colors", value: "active" }, { name: "prefers-color-scheme", value: theme }] : [],
    })
  await setTheme(theme)
  const resize = (width, height) =>
    send("Emulation.setDeviceMetricsOverride", { width, height, deviceScaleFactor: scale, mobile: isTouch })
  await resize(width, height)
  const setups = [addPixelsOf, ...(hasSound ? [] : [removeSound, holdClock]), prepare]
  const source = setups.map((setup) => `(${setup})()`).join(";")
  const { identifier } = await send("Page.addScriptToEvaluateOnNewDocument", { source })
  await send("Page.navigate", { url: address })

  // A question fails if the old page goes while it's being asked.
  const hasLoaded = () => ask(() => !!document.querySelector(".welcome button")).catch(() => false)
  while (!(await hasLoaded())) await sleep(20)
  await send("Page.removeScriptToEvaluateOnNewDocument", { identifier })

  // Calls a function in the page, and gives its result. It counts as a gesture, so it may start sound.
  async function ask(question, ...values) {
    const expression = `(${question})(...${JSON.stringify(values)})`
    const options = { awaitPromise: true, returnByValue: true, userGesture: true }
    const { result, exceptionDetails } = await send("Runtime.evaluate", { expression, ...options })
    if (exceptionDetails) throw new Error(exceptionDetails.exception.description)
    return result.value
  }

  let now = 0
  async function wait(milliseconds) {
    now += milliseconds
    await (hasSound ? sleep(milliseconds) : ask((milliseconds) => pass(milliseconds), milliseconds))
  }

  const waitUntil = (time) => wait(time - now)

  // Asks again and again, for up to half a minute.
  async function becomesTrue(isTrue) {
    for (const deadline = Date.now() + 30_000; Date.now() < deadline; await wait(50)) {
      if (await isTrue()) return true
    }
    return false
  }

  const text = (selector) => ask((selector) => document.querySelector(selector)?.textContent.trim(), selector)
  const isCalling = () => ask(() => !!document.querySelector(".aim.calling"))
  const hasKeys = () => ask(() => document.activeElement.id === "stage")

  // Where each element that matches will be once it has finished moving.
  const boxes = (selector) =>
    ask((selector) => {
      for (const animation of document.getAnimations()) animation.finish()
      return [...document.querySelectorAll(selector)].map((element) => element.getBoundingClientRect().toJSON())
    }, selector)
  const box = async (selector) => (await boxes(selector))[0]

  // The box of each line of text in the elements that match, even if it spills out of them.
  const inkOf = (selector) =>
    ask((selector) => {
      const lines = []
      for (const element of document.querySelectorAll(selector)) {
        const [walker, range] = [document.createTreeWalker(element, NodeFilter.SHOW_TEXT), new Range()]
        while (walker.nextNode()) {
          range.selectNode(walker.currentNode)
          lines.push(...range.getClientRects())
        }
      }
      return lines.filter((line) => line.width > 0).map((line) => line.toJSON())
    }, selector)

  const screenshot = async () => (await send("Page.captureScreenshot", { optimizeForSpeed: true })).data

  // Moves a finger or the mouse. `step` is "down", "move" or "up".
  async function pointer(step, { x, y }, button = "left") {
    if (isTouch) {
      const type = { down: "touchStart", move: "touchMove", up: "touchEnd" }[step]
      await send("Input.dispatchTouchEvent", { type, touchPoints: step === "up" ? [] : [{ x, y }] })
    } else {
      const type = { down: "mousePressed", move: "mouseMoved", up: "mouseReleased" }[step]
      await send("Input.dispatchMouseEvent", { type, x, y, button, clickCount: 1 })
    }
    await wait(0)
  }

  async function clickAt(point, button) {
    await pointer("down", point, button)
    await pointer("up", point, button)
  }

  const click = async (selector, button) => clickAt(middleOf(await box(selector)), button)

  async function key(type, key) {
    await send("Input.dispatchKeyEvent", { type, key })
    await wait(0)
  }

  // The point 100 px from the left that has this frequency.
  async function pointAt(hertz) {
    const stage = await box("#stage")
    return { x: 100, y: stage.bottom - (stage.height * 1200 * Math.log2(hertz / 55)) / 8500 }
  }

  // Slides evenly through the frequencies.
  async function sing(hertz, length) {
    const steps = length / 100 / (hertz.length - 1)
    await pointer("down", await pointAt(hertz[0]))
    for (let i = 1; i < hertz.length; i++) {
      for (let step = 1; step <= steps; step++) {
        await pointer("move", await pointAt(hertz[i - 1] * (hertz[i] / hertz[i - 1]) ** (step / steps)))
        await wait(100)
      }
    }
    await pointer("up", await pointAt(hertz.at(-1)))
  }

  // The morning's clock starts in the second frame, and `waitUntil` counts from there.
  async function startClock() {
    now = 0
    await wait(0)
    await wait(0)
  }

  async function join({ isMuted = true } = {}) {
    await ask((selector) => document.querySelector(selector).click(), isMuted ? ".welcome .ghost" : ".welcome .join")
    await startClock()
  }

  // The game has to be paused.
  async function startOver() {
    await ask(() => document.querySelector("dialog footer").scrollIntoView())
    await click("dialog footer button:first-child")
    await startClock()
  }

  return {
    ask, wait, waitUntil, becomesTrue, resize, setTheme,
    text, isCalling, hasKeys, box, boxes, inkOf, screenshot,
    pointer, clickAt, click, key, pointAt, sing, join, startOver,
  }
}
