#!/usr/bin/env node
// Checks that no click keeps the keys from the forest. A page test can't take the sound away, which
// brings a notice to click on.
import { expect, expectNoFailures, middleOf } from "./support/checks.mjs"
import { desktop, withGame } from "./support/game.mjs"
import { noSound, showTooltip, winEveryoneOver } from "./support/popups.mjs"

// Whether holding Space and an arrow makes a call and bends it.
async function doKeysWork(game, arrow = "ArrowUp") {
  const before = await game.box(".aim")
  for (const key of [" ", arrow]) await game.key("keyDown", key)
  await game.wait(300)
  const [isCalling, after] = [await game.isCalling(), await game.box(".aim")]
  for (const key of [" ", arrow]) await game.key("keyUp", key)
  return isCalling && (arrow === "ArrowUp" ? after.y < before.y : after.y > before.y)
}

async function checkKeys(open) {
  let game = await open(desktop)
  await game.join({ isMuted: false })
  expect("a notice says that there's no sound", (await game.text(".toast span")) === noSound)
  await game.click(".toast span")
  expect("the keys work after a click on its words", await doKeysWork(game))
  await game.click(".toast button")
  expect("they work after a click on its ×", (await doKeysWork(game)) && !(await game.text(".toast")))
  const isCaptionOnTop = ({ x, y }) => document.elementFromPoint(x, y).closest(".caption")?.checkVisibility({ opacityProperty: true })
  expect("the caption is back, with nothing over it", await game.ask(isCaptionOnTop, middleOf(await game.box(".caption"))))
  await game.clickAt(middleOf(await showTooltip(game, await game.box(`[aria-label="Mute"]`))))
  expect("they work after a click where Mute's tooltip is showing", await doKeysWork(game))

  await game.click(`[aria-label="Pause"]`)
  expect("Pause opens the chart, and Space makes no call", (await game.box("dialog figure")) && !(await doKeysWork(game)))
  await game.click("dialog .primary")
  expect("the keys work once play resumes", await doKeysWork(game, "ArrowDown"))

  game = await open(desktop)
  await game.join()
  await winEveryoneOver(game)
  await game.click(".toast span")
  expect("the keys work after a click on its words", await doKeysWork(game))
}

// This clicks whatever is drawn, so it covers any part or popup that's added later.
async function checkEveryClick(open) {
  for (const button of ["left", "middle", "right"]) {
    const game = await open(desktop)
    const failures = []
    async function tryClick(point) {
      await game.clickAt(point, button)
      await game.ask(() => document.querySelector("dialog .primary")?.click())
      await game.wait(0)
      if (!(await game.hasKeys())) failures.push(`${point.x}, ${point.y}`)
      await game.click("#stage")
    }

    await game.join({ isMuted: false })
    const parts = (await game.boxes("main *:not(svg *, #stage *, .animal *)")).filter((box) => box.width > 0)
    if (parts.length <= 20) failures.push(`only ${parts.length} parts are drawn`)
    for (const part of parts) await tryClick(middleOf(part))
    for (const tool of await game.boxes("[data-tip]")) await tryClick(middleOf(await showTooltip(game, tool)))
    expectNoFailures(`a ${button} click on anything leaves the keys with the forest`, failures)
  }
}

await withGame(async (open) => {
  await checkKeys(open)
  await checkEveryClick(open)
})
