#!/usr/bin/env node
// Checks that no notice or tooltip keeps the player from calling. A page test can't take the sound away.
import { setTimeout as sleep } from "node:timers/promises"
import { expect, expectNoFailures, isInside, middleOf, nameOf, overlap, windowOf } from "./support/checks.mjs"
import { desktop, imitations, withGame } from "./support/game.mjs"

const phone = { width: 390, height: 664, isTouch: true }
const noSound = "This browser can't play the forest's sound here, but you can still call and watch."
const everyoneAnswered = "Every animal answered you. You're one of the chorus now!"

// The last call begins at 76 s, and this waits until the Howler has answered it.
async function winEveryoneOver(game) {
  for (const [i, [hertz, length]] of Object.values(imitations).entries()) {
    await game.waitUntil(34_000 + 6000 * i)
    await game.sing(hertz, length)
  }
  for (let tries = 0; tries < 35 && !(await game.text(".toast")); tries++) await game.wait(100)
  expect("a notice says that every animal answered", (await game.text(".toast span")) === everyoneAnswered)
}

async function showTooltip(game, tool) {
  await game.pointer("move", await game.pointAt(440))
  await game.pointer("move", middleOf(tool))
  await game.wait(500)
  for (let tries = 0; tries < 100 && !(await game.box("[role=tooltip]"))?.y; tries++) await sleep(20)
  return game.box("[role=tooltip]")
}

// Whether holding Space and an arrow makes a call and bends it.
async function doKeysWork(game, arrow = "ArrowUp") {
  const before = await game.box(".aim")
  for (const key of [" ", arrow]) await game.key("keyDown", key)
  await game.wait(300)
  const [isCalling, after] = [await game.isCalling(), await game.box(".aim")]
  for (const key of [" ", arrow]) await game.key("keyUp", key)
  return isCalling && (arrow === "ArrowUp" ? after.y < before.y : after.y > before.y)
}

// Holds a press at that frequency, and says whether it made a call.
async function doesPressCall(game, hertz, length) {
  const point = await game.pointAt(hertz)
  await game.pointer("down", point)
  await game.wait(length)
  const isCalling = await game.isCalling()
  await game.pointer("up", point)
  return isCalling
}

async function checkPresses(open) {
  let game = await open(phone)
  await game.join()
  await winEveryoneOver(game)
  await game.waitUntil(82_000)
  const [notice, stage] = [await game.box(".toast"), await game.box("#stage")]
  expect("a press at 73 Hz calls while it shows", await doesPressCall(game, 73, 2000))
  expect("that's a roar on the beat", /^Your level roar lasted 2.0 s\..* solo/.test(await game.text(".caption")))
  expect("the beat is kept", (await game.text("#beat")) === "Beat 6.0 s")
  expect("the notice was on the screen, below the forest", stage.bottom <= notice.top && notice.bottom <= phone.height)

  game = await open(phone)
  await game.join({ isMuted: false })
  for (const hertz of [73, 6000]) {
    const didCall = await doesPressCall(game, hertz, 300)
    expect(`a press at ${hertz} Hz calls while there's a notice of no sound`, didCall && (await game.text(".toast span")) === noSound)
  }
}

async function checkKeys(open) {
  let game = await open(desktop)
  await game.join({ isMuted: false })
  expect("a notice says that there's no sound", (await game.text(".toast span")) === noSound)
  await game.click(".toast span")
  expect("the keys work after a click on its words", await doKeysWork(game))
  await game.click(".toast button")
  expect("they work after a click on its ×", (await doKeysWork(game)) && !(await game.text(".toast")))
  const isCaptionOnTop = ({ x, y }) => document.elementFromPoint(x, y).closest(".caption")?.checkVisibility({ opacityProperty: true })
  expect("the caption is back, with nothing over it", await game.ask(isCaptionOnTop, middleOf(await game.box(".caption"))))
  await game.clickAt(middleOf(await showTooltip(game, await game.box(`[aria-label="Mute"]`))))
  expect("they work after a click where Mute's tooltip is showing", await doKeysWork(game))

  await game.click(`[aria-label="Pause"]`)
  expect("Pause opens the chart, and Space makes no call", (await game.box("dialog figure")) && !(await doKeysWork(game)))
  await game.click("dialog .primary")
  expect("the keys work once play resumes", await doKeysWork(game, "ArrowDown"))

  game = await open(desktop)
  await game.join()
  await winEveryoneOver(game)
  await game.click(".toast span")
  expect("the keys work after a click on its words", await doKeysWork(game))
}

// This clicks whatever is drawn, so it covers any part or popup that's added later.
async function checkEveryClick(open) {
  for (const button of ["left", "middle", "right"]) {
    const game = await open(desktop)
    const failures = []
    async function tryClick(point) {
      await game.clickAt(point, button)
      await game.ask(() => document.querySelector("dialog .primary")?.click())
      await game.wait(0)
      if (!(await game.hasKeys())) failures.push(`${point.x}, ${point.y}`)
      await game.click("#stage")
    }

    await game.join({ isMuted: false })
    const parts = (await game.boxes("main *:not(svg *, #stage *, .animal *)")).filter((box) => box.width > 0)
    if (parts.length <= 20) failures.push(`only ${parts.length} parts are drawn`)
    for (const part of parts) await tryClick(middleOf(part))
    for (const tool of await game.boxes("[data-tip]")) await tryClick(middleOf(await showTooltip(game, tool)))
    expectNoFailures(`a ${button} click on anything leaves the keys with the forest`, failures)
  }
}

// This asks what each point of the forest would give a press to, so it covers anything that might lie there.
function coveredPoints() {
  const stage = document.getElementById("stage")
  const { left, top, right, bottom } = stage.getBoundingClientRect()
  let count = 0
  for (let y = Math.max(top, 0) + 1; y < Math.min(bottom - 1, innerHeight); y += 8) {
    for (let x = left + 1; x < right - 1; x += 16) count += !stage.contains(document.elementFromPoint(x, y))
  }
  return count
}

async function checkEveryScreen(open) {
  const screens = {
    16: [[320, 568], [390, 664], [820, 1180], [1280, 720], [740, 360], [667, 331]],
    24: [[390, 664], [820, 1180], [1280, 720]],
  }
  const failures = []
  for (const font of [16, 24]) {
    const game = await open({ ...desktop, font })
    await game.join()
    await winEveryoneOver(game)

    // Unmuting brings the second notice.
    for (const count of [1, 2]) {
      if (count === 2) await game.key("keyDown", "m")
      for (const [width, height] of screens[font]) {
        await game.resize(width, height)
        const fail = (why) => failures.push(`${count} ${nameOf({ width, height, font })}: ${why}`)
        const [notices, parts] = [await game.boxes(".toast"), await game.boxes("#stage, header, .animal")]
        const seen = [await game.box(".toasts"), windowOf({ width, height })]
        if (notices.length !== count) fail("missing")
        if (notices.some((notice) => parts.some((part) => overlap(notice, part)))) fail("hides the forest or a control")
        if (!(await game.inkOf(".toast span")).every((line) => seen.every((box) => isInside(line, box)))) fail("cut off")
        if ((await game.ask(coveredPoints)) > 0) fail("takes a press")
      }
    }

    for (const tool of await game.boxes("[data-tip]")) {
      if (!(await showTooltip(game, tool)) || (await game.ask(coveredPoints)) > 0) failures.push("a tooltip takes a press")
    }
  }
  expectNoFailures("one notice or two can be read, and leave the whole forest to be seen and pressed", failures)
}

await withGame(async (open) => {
  await checkEveryScreen(open)
  await checkPresses(open)
  await checkKeys(open)
  await checkEveryClick(open)
})
