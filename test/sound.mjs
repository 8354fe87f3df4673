#!/usr/bin/env node
// Plays the built page in Chromium and listens to what reaches the speakers, which a page test can't.
import { expect, expectNoFailures } from "./support/checks.mjs"
import { withGame } from "./support/game.mjs"

// A small window is quicker to draw, which matters on a real clock.
const laptop = { width: 800, height: 600 }

// This runs in the page, and gives it a function that names the loudest frequency, or 0 in silence.
// It also keeps the highest sample in either channel, and the most animals that have called at once.
function tapSpeakers() {
  let analyser, splitter
  window.highestSample = 0
  window.mostVoices = 0
  function watchLevels(context) {
    const splitter = new ChannelSplitterNode(context, { numberOfOutputs: 2 })
    for (const channel of [0, 1]) {
      const meter = new AnalyserNode(context, { fftSize: 32768 })
      const samples = new Float32Array(meter.fftSize)
      connect.call(splitter, meter, channel)
      setInterval(() => {
        meter.getFloatTimeDomainData(samples)
        for (const sample of samples) highestSample = Math.max(highestSample, Math.abs(sample))
        mostVoices = Math.max(mostVoices, document.querySelectorAll(".climber.sounding").length)
      }, 200)
    }
    return splitter
  }
  const connect = AudioNode.prototype.connect
  AudioNode.prototype.connect = function (target) {
    if (target instanceof AudioDestinationNode) {
      analyser ??= new AnalyserNode(this.context, { fftSize: 8192, smoothingTimeConstant: 0 })
      splitter ??= watchLevels(this.context)
      connect.call(this, analyser)
      connect.call(this, splitter)
    }
    return connect.call(this, target)
  }
  window.loudestHertz = () => {
    if (!analyser) return 0
    const decibels = new Float32Array(analyser.frequencyBinCount)
    analyser.getFloatFrequencyData(decibels)
    const peak = Math.max(...decibels)
    return peak < -100 ? 0 : (decibels.indexOf(peak) * analyser.context.sampleRate) / analyser.fftSize
  }
}

const hasNotice = (game) => game.ask(() => document.body.textContent.includes("can't play the forest's sound"))

const isSilent = (hertz) => hertz === 0
const isNear = (expected) => (hertz) => Math.abs(hertz - expected) < 8

async function checkSound(game) {
  const mouse = async (step, hertz) => game.pointer(step, await game.pointAt(hertz))
  const mostVoices = () => game.ask(() => window.mostVoices)

  // Waits until the loudest frequency has been right for `lasting` milliseconds on end.
  async function expectToHear(what, isRight, lasting = 0) {
    let hertz, since
    const wasHeard = await game.becomesTrue(async () => {
      hertz = await game.ask(() => loudestHertz())
      since = isRight(hertz) ? (since ?? Date.now()) : null
      return since && Date.now() - since >= lasting
    })
    expectNoFailures(what, wasHeard ? [] : [`heard ${hertz} Hz`])
  }

  await expectToHear("the page loads in silence", isSilent)
  await game.join({ isMuted: false })
  expect("the forest has the focus", await game.becomesTrue(game.hasKeys))

  // The player's voice starts 4250 cents above 55 Hz.
  await game.key("keyDown", " ")
  await expectToHear("the player's call is at 640 Hz", isNear(640), 500)
  await game.key("keyUp", " ")

  await mouse("down", 320)
  await expectToHear("a press calls at its height's pitch", isNear(320), 500)
  await mouse("move", 440)
  await expectToHear("the call follows the pointer up", isNear(440), 500)
  await mouse("up", 440)

  // No gap between the animals' calls is as long as four seconds.
  await game.click(`[aria-label="Mute"]`)
  await expectToHear("Mute silences the forest", isSilent, 4000)
  await game.click(`[aria-label="Unmute"]`)
  await expectToHear("the animals are heard again", (hertz) => hertz > 0)
  await game.click(`[aria-label="Pause"]`)
  await expectToHear("Pause silences the forest", isSilent, 500)

  // A sweep wakes the sleepers. With a beat, they all burst in together as the player's roar ends.
  await game.startOver()
  await mouse("down", 60)
  for (let hertz = 60; hertz < 7000; hertz *= 1.15, await game.wait(50)) await mouse("move", hertz)
  await mouse("up", 7000)
  for (let calls = 0; calls < 3 || (calls < 12 && (await mostVoices()) < 6); calls++) {
    await mouse("down", 200)
    await game.wait(2000)
    await mouse("up", 200)
    await game.wait(4000)
  }
  expect("six or more animals call at once", await game.becomesTrue(async () => (await mostVoices()) >= 6))
  const peak = await game.ask(() => highestSample)
  expect(`the sound and its echo don't clip, at a peak of ${peak.toFixed(2)}`, 0.1 < peak && peak < 0.9)
  expect("a browser with sound shows no notice", !(await hasNotice(game)))
}

async function checkNoSound(game) {
  await game.join({ isMuted: false })
  expect("a browser without sound says so", await hasNotice(game))
}

await withGame(async (open) => {
  await checkSound(await open({ ...laptop, hasSound: true, prepare: tapSpeakers }))
  await checkNoSound(await open(laptop))
})
