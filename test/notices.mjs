#!/usr/bin/env node
// Checks when a notice comes, and that no notice or tooltip keeps the player from calling. A page test
// can't take the sound away.
import { expect, expectNoFailures, isInside, nameOf, overlap, windowOf } from "./support/checks.mjs"
import { desktop, withGame } from "./support/game.mjs"
import { everyoneAnswered, imitations, noSound, showTooltip, winEveryoneOver } from "./support/popups.mjs"

const phone = { width: 390, height: 664, isTouch: true }

// Holds a press at that frequency, and says whether it made a call.
async function doesPressCall(game, hertz, length) {
  const point = await game.pointAt(hertz)
  await game.pointer("down", point)
  await game.wait(length)
  const isCalling = await game.isCalling()
  await game.pointer("up", point)
  return isCalling
}

async function checkPresses(open) {
  let game = await open(phone)
  await game.join()
  await winEveryoneOver(game)
  await game.waitUntil(82_000)
  const [notice, stage] = [await game.box(".toast"), await game.box("#stage")]
  expect("a press at 73 Hz calls while it shows", await doesPressCall(game, 73, 2000))
  expect("that's a roar on the beat", /^Your level roar lasted 2.0 s\..* solo/.test(await game.text(".caption")))
  expect("the beat is kept", (await game.text("#beat")) === "Beat 6.0 s")
  expect("the notice was on the screen, below the forest", stage.bottom <= notice.top && notice.bottom <= phone.height)

  game = await open(phone)
  await game.join({ isMuted: false })
  for (const hertz of [73, 6000]) {
    const didCall = await doesPressCall(game, hertz, 300)
    expect(`a press at ${hertz} Hz calls while there's a notice of no sound`, didCall && (await game.text(".toast span")) === noSound)
  }
}

// This asks what each point of the forest would give a press to, so it covers anything that might lie there.
function coveredPoints() {
  const stage = document.getElementById("stage")
  const { left, top, right, bottom } = stage.getBoundingClientRect()
  let count = 0
  for (let y = Math.max(top, 0) + 1; y < Math.min(bottom - 1, innerHeight); y += 8) {
    for (let x = left + 1; x < right - 1; x += 16) count += !stage.contains(document.elementFromPoint(x, y))
  }
  return count
}

async function checkEveryScreen(open) {
  const screens = {
    16: [[320, 568], [390, 664], [820, 1180], [1280, 720], [740, 360], [667, 331]],
    24: [[390, 664], [820, 1180], [1280, 720]],
  }
  const failures = []
  for (const font of [16, 24]) {
    const game = await open({ ...desktop, font })
    await game.join()
    await winEveryoneOver(game)

    // Unmuting brings the second notice.
    for (const count of [1, 2]) {
      if (count === 2) await game.key("keyDown", "m")
      for (const [width, height] of screens[font]) {
        await game.resize(width, height)
        const fail = (why) => failures.push(`${count} ${nameOf({ width, height, font })}: ${why}`)
        const [notices, parts] = [await game.boxes(".toast"), await game.boxes("#stage, header, .animal")]
        const seen = [await game.box(".toasts"), windowOf({ width, height })]
        if (notices.length !== count) fail("missing")
        if (notices.some((notice) => parts.some((part) => overlap(notice, part)))) fail("hides the forest or a control")
        if (!(await game.inkOf(".toast span")).every((line) => seen.every((box) => isInside(line, box)))) fail("cut off")
        if ((await game.ask(coveredPoints)) > 0) fail("takes a press")
      }
    }

    for (const tool of await game.boxes("[data-tip]")) {
      if (!(await showTooltip(game, tool)) || (await game.ask(coveredPoints)) > 0) failures.push("a tooltip takes a press")
    }
  }
  expectNoFailures("one notice or two can be read, and leave the whole forest to be seen and pressed", failures)
}

async function checkOnceEachMorning(game) {
  await game.join()
  await winEveryoneOver(game)
  await game.wait(6000)
  expect("the notice goes", !(await game.text(".toast")))
  await game.sing(...imitations["Barrel Toad"])
  await game.wait(2000)
  expect("the Toad answers again", (await game.text(".caption")).includes("The Barrel Toad answered you!"))
  expect("that brings no notice", !(await game.text(".toast")))
  await game.key("keyDown", "p")
  expect("the summary says that every animal answered", (await game.text(".summary")).endsWith(everyoneAnswered))
  await game.startOver()
  expect("the player is still muted after starting over", await game.box(`[aria-label="Unmute"]`))
  await winEveryoneOver(game)
}

async function checkOnceEachVisit(game) {
  await game.join({ isMuted: false })
  await game.key("keyDown", "p")
  const [notice, buttons] = [await game.box(".toast"), await game.boxes("dialog footer button")]
  const isClear = (button) => isInside(button, windowOf(desktop)) && !overlap(notice, button)
  expect("in a pause, the notice of no sound covers neither button", buttons.filter(isClear).length === 2)
  await game.key("keyDown", "p")
  expect("it's back in the caption's place in play", isInside(await game.box(".toast"), await game.box(".caption")))
  await game.wait(6000)
  expect("it goes", !(await game.text(".toast")))
  for (const label of ["Mute", "Unmute"]) await game.click(`[aria-label="${label}"]`)
  await game.wait(500)
  expect("it doesn't come again on unmuting", (await game.box(`[aria-label="Mute"]`)) && !(await game.text(".toast")))
}

await withGame(async (open) => {
  await checkEveryScreen(open)
  await checkPresses(open)
  await checkOnceEachMorning(await open(desktop))
  await checkOnceEachVisit(await open(desktop))
})
