// Plays the built page by a clock that moves only when a script says so, on a device of its choice.
import { setTimeout as sleep } from "node:timers/promises"
import { controlsOf } from "./chromium.mjs"

// This runs in the page. It takes over its frames and timers, and makes every morning the same.
function holdClock() {
  let seed = 1
  crypto.getRandomValues = (numbers) => {
    const bytes = new Uint8Array(numbers.buffer, numbers.byteOffset, numbers.byteLength)
    bytes.set(bytes.map(() => (seed = (seed * 48271) % 2147483647)))
    return numbers
  }

  let now = 0, lastId = 0
  const waiting = new Map()
  const schedule = (due, callback) => (waiting.set(++lastId, { due, callback }), lastId)
  performance.now = () => now
  window.requestAnimationFrame = (callback) => schedule(now, () => callback(now))
  window.setTimeout = (callback, delay = 0) => schedule(now + delay, callback)
  window.cancelAnimationFrame = window.clearTimeout = (id) => waiting.delete(id)

  window.pass = async (milliseconds) => {
    const end = now + milliseconds
    do {
      now = Math.min(now + 100, end)
      for (const [id, { due, callback }] of [...waiting]) {
        if (due <= now && waiting.delete(id)) callback()
      }
      await scheduler.postTask(() => {})
    } while (now < end)
  }
}

export function expect(what, isTrue, failures = []) {
  if (!isTrue || failures.length > 0) throw new Error([`expected that ${what}`, ...failures].join("\n  "))
  console.log(`ok: ${what}`)
}

export const middleOf = ({ x, y, width, height }) => ({ x: x + width / 2, y: y + height / 2 })

// This allows for the browser's rounding.
export const isInside = (inner, outer) =>
  Math.max(outer.left - inner.left, outer.top - inner.top, inner.right - outer.right, inner.bottom - outer.bottom) < 0.1

// A call that each animal answers, as the frequencies that it slides through and its length.
export const imitations = {
  "Barrel Toad": [[147, 147], 900],
  "Moss Owl": [[415, 175], 1400],
  "Velvet Dove": [[784, 370, 784], 1400],
  "Ladderbill": [[554, 1760], 1300],
  "Tinsel Wren": [[988, 2350, 988, 2350], 1500],
  "Thimble Bat": [[1760, 4190], 500],
  "Glass Cicada": [[4700, 4700], 2800],
  "Ember Howler": [[69, 131, 69], 2400],
}

// Opens the welcome, in a browser that has no sound. `theme` is a high-contrast one, light or dark.
export async function openGame(send, address, { width, height, font = 16, isTouch = false, theme }) {
  const { run, button } = controlsOf(send)
  await send("Page.enable")
  await send("Page.setFontSizes", { fontSizes: { standard: font } })
  await send("Emulation.setTouchEmulationEnabled", { enabled: isTouch })
  const setTheme = (theme) =>
    send("Emulation.setEmulatedMedia", {
      features: theme ? [{ name: "forced-colors", value: "active" }, { name: "prefers-color-scheme", value: theme }] : [],
    })
  await setTheme(theme)
  const resize = (width, height) =>
    send("Emulation.setDeviceMetricsOverride", { width, height, deviceScaleFactor: 1, mobile: isTouch })
  await resize(width, height)
  const source = `(${holdClock})(); delete window.AudioContext`
  const { identifier } = await send("Page.addScriptToEvaluateOnNewDocument", { source })
  await send("Page.navigate", { url: address })
  while (!(await run(`!!${button("Join muted")}`))) await sleep(20)
  await send("Page.removeScriptToEvaluateOnNewDocument", { identifier })

  // Calls a function in the page, and gives its result.
  async function ask(question, ...values) {
    const expression = `(${question})(...${JSON.stringify(values)})`
    const { result, exceptionDetails } = await send("Runtime.evaluate", { expression, awaitPromise: true, returnByValue: true })
    if (exceptionDetails) throw new Error(exceptionDetails.exception.description)
    return result.value
  }

  let now = 0
  async function wait(milliseconds) {
    now += milliseconds
    await ask((milliseconds) => pass(milliseconds), milliseconds)
  }

  const waitUntil = (time) => wait(time - now)
  const text = (selector) => ask((selector) => document.querySelector(selector)?.textContent.trim(), selector)
  const isCalling = () => ask(() => !!document.querySelector(".aim.calling"))

  // Where each element that matches will be once it has finished moving.
  const boxes = (selector) =>
    ask((selector) => {
      for (const animation of document.getAnimations()) animation.finish()
      return [...document.querySelectorAll(selector)].map((element) => element.getBoundingClientRect().toJSON())
    }, selector)
  const box = async (selector) => (await boxes(selector))[0]

  // The box of each line of text in the elements that match, even if it spills out of them.
  const inkOf = (selector) =>
    ask((selector) => {
      const lines = []
      for (const element of document.querySelectorAll(selector)) {
        const [walker, range] = [document.createTreeWalker(element, NodeFilter.SHOW_TEXT), new Range()]
        while (walker.nextNode()) {
          range.selectNode(walker.currentNode)
          lines.push(...range.getClientRects())
        }
      }
      return lines.filter((line) => line.width > 0).map((line) => line.toJSON())
    }, selector)

  const screenshot = async () => (await send("Page.captureScreenshot", { optimizeForSpeed: true })).data

  // Moves a finger or the mouse. `step` is "down", "move" or "up".
  async function pointer(step, { x, y }, button = "left") {
    if (isTouch) {
      const type = { down: "touchStart", move: "touchMove", up: "touchEnd" }[step]
      await send("Input.dispatchTouchEvent", { type, touchPoints: step === "up" ? [] : [{ x, y }] })
    } else {
      const type = { down: "mousePressed", move: "mouseMoved", up: "mouseReleased" }[step]
      await send("Input.dispatchMouseEvent", { type, x, y, button, clickCount: 1 })
    }
    await wait(0)
  }

  async function clickAt(point, button) {
    await pointer("down", point, button)
    await pointer("up", point, button)
  }

  const click = async (selector, button) => clickAt(middleOf(await box(selector)), button)

  async function key(type, key) {
    await send("Input.dispatchKeyEvent", { type, key })
    await wait(0)
  }

  // The point 100 px from the left that has this frequency.
  async function pointAt(hertz) {
    const stage = await box("#stage")
    return { x: 100, y: stage.bottom - (stage.height * 1200 * Math.log2(hertz / 55)) / 8500 }
  }

  // Slides evenly through the frequencies.
  async function sing(hertz, length) {
    const steps = length / 100 / (hertz.length - 1)
    await pointer("down", await pointAt(hertz[0]))
    for (let i = 1; i < hertz.length; i++) {
      for (let step = 1; step <= steps; step++) {
        await pointer("move", await pointAt(hertz[i - 1] * (hertz[i] / hertz[i - 1]) ** (step / steps)))
        await wait(100)
      }
    }
    await pointer("up", await pointAt(hertz.at(-1)))
  }

  // The morning's clock starts here.
  async function join(label = "Join muted") {
    await run(`${button(label)}.click()`)
    await wait(0)
    await wait(0)
  }

  return { ask, wait, waitUntil, resize, setTheme, text, isCalling, box, boxes, inkOf, screenshot, pointer, clickAt, click, key, pointAt, sing, join }
}
