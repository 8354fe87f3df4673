// Brings up the notices and the tooltips.
import { setTimeout as sleep } from "node:timers/promises"
import { expect, middleOf } from "./checks.mjs"

export const noSound = "This browser can't play the forest's sound here, but you can still call and watch."
export const everyoneAnswered = "Every animal answered you. You're one of the chorus now!"

// A call that each animal answers, as the frequencies that it slides through and its length.
export const imitations = {
  "Barrel Toad": [[147, 147], 900],
  "Moss Owl": [[415, 175], 1400],
  "Velvet Dove": [[784, 370, 784], 1400],
  "Ladderbill": [[554, 1760], 1300],
  "Tinsel Wren": [[988, 2350, 988, 2350], 1500],
  "Thimble Bat": [[1760, 4190], 500],
  "Glass Cicada": [[4700, 4700], 2800],
  "Ember Howler": [[69, 131, 69], 2400],
}

// The last call begins at 76 s, and this waits until the Howler has answered it.
export async function winEveryoneOver(game) {
  for (const [i, [hertz, length]] of Object.values(imitations).entries()) {
    await game.waitUntil(34_000 + 6000 * i)
    await game.sing(hertz, length)
  }
  for (let tries = 0; tries < 35 && !(await game.text(".toast")); tries++) await game.wait(100)
  expect("a notice says that every animal answered", (await game.text(".toast span")) === everyoneAnswered)
}

export async function showTooltip(game, tool) {
  await game.pointer("move", await game.pointAt(440))
  await game.pointer("move", middleOf(tool))
  await game.wait(500)
  for (let tries = 0; tries < 100 && !(await game.box("[role=tooltip]"))?.y; tries++) await sleep(20)
  return game.box("[role=tooltip]")
}
