#!/usr/bin/env node
// Plays the built page in Chromium and listens to what reaches the speakers, which a page test can't.
import { setTimeout as sleep } from "node:timers/promises"
import { controlsOf, withChromium } from "./support/chromium.mjs"

// This runs in the page, and gives it a function that names the loudest frequency, or 0 in silence.
// It also keeps the highest sample in either channel, and the most animals that have called at once.
function tapSpeakers() {
  let analyser, splitter
  window.highestSample = 0
  window.mostVoices = 0
  function watchLevels(context) {
    const splitter = new ChannelSplitterNode(context, { numberOfOutputs: 2 })
    for (const channel of [0, 1]) {
      const meter = new AnalyserNode(context, { fftSize: 32768 })
      const samples = new Float32Array(meter.fftSize)
      connect.call(splitter, meter, channel)
      setInterval(() => {
        meter.getFloatTimeDomainData(samples)
        for (const sample of samples) highestSample = Math.max(highestSample, Math.abs(sample))
        mostVoices = Math.max(mostVoices, document.querySelectorAll(".climber.sounding").length)
      }, 200)
    }
    return splitter
  }
  const connect = AudioNode.prototype.connect
  AudioNode.prototype.connect = function (target) {
    if (target instanceof AudioDestinationNode) {
      analyser ??= new AnalyserNode(this.context, { fftSize: 8192, smoothingTimeConstant: 0 })
      splitter ??= watchLevels(this.context)
      connect.call(this, analyser)
      connect.call(this, splitter)
    }
    return connect.call(this, target)
  }
  window.loudestHertz = () => {
    if (!analyser) return 0
    const decibels = new Float32Array(analyser.frequencyBinCount)
    analyser.getFloatFrequencyData(decibels)
    const peak = Math.max(...decibels)
    return peak < -100 ? 0 : (decibels.indexOf(peak) * analyser.context.sampleRate) / analyser.fftSize
  }
}

async function listen(send, address) {
  const { run, button, click, mouse } = controlsOf(send)
  const space = (type) => send("Input.dispatchKeyEvent", { type, key: " ", code: "Space" })

  // Waits until the expression has been true for `lasting` milliseconds on end.
  async function expect(what, expression, lasting = 0) {
    const deadline = Date.now() + 30_000
    for (let since = null; Date.now() < deadline; await sleep(50)) {
      since = (await run(expression)) ? (since ?? Date.now()) : null
      if (since && Date.now() - since >= lasting) return console.log(`ok: ${what}`)
    }
    throw new Error(`expected that ${what}, but heard ${await run("loudestHertz()")} Hz`)
  }

  await send("Page.enable")
  await send("Page.addScriptToEvaluateOnNewDocument", { source: `(${tapSpeakers})()` })
  await send("Page.navigate", { url: address })
  await expect("the page loads in silence", `!!${button("Join the chorus")} && loudestHertz() == 0`)
  await click("Join the chorus")
  await expect("the forest has the focus", `document.activeElement.id == "stage"`)

  // The player's voice starts 4250 cents above 55 Hz.
  await space("keyDown")
  await expect("the player's call is at 640 Hz", "Math.abs(loudestHertz() - 640) < 8", 500)
  await space("keyUp")

  await mouse("mousePressed", 320)
  await expect("a press calls at its height's pitch", "Math.abs(loudestHertz() - 320) < 8", 500)
  await mouse("mouseMoved", 440)
  await expect("the call follows the pointer up", "Math.abs(loudestHertz() - 440) < 8", 500)
  await mouse("mouseReleased", 440)

  // No gap between the animals' calls is as long as four seconds.
  await click("Mute")
  await expect("Mute silences the forest", "loudestHertz() == 0", 4000)
  await click("Unmute")
  await expect("the animals are heard again", "loudestHertz() > 0")
  await click("Pause")
  await expect("Pause silences the forest", "loudestHertz() == 0", 500)

  // A sweep wakes the sleepers. With a beat, they all burst in together as the player's roar ends.
  await click("Start over")
  await mouse("mousePressed", 60)
  for (let hertz = 60; hertz < 7000; hertz *= 1.15, await sleep(50)) await mouse("mouseMoved", hertz)
  await mouse("mouseReleased", 7000)
  for (let calls = 0; calls < 3 || (calls < 12 && (await run("mostVoices")) < 6); calls++) {
    await mouse("mousePressed", 200)
    await sleep(2000)
    await mouse("mouseReleased", 200)
    await sleep(4000)
  }
  await expect("six or more animals call at once", "mostVoices >= 6")
  const peak = await run("highestSample")
  await expect(`the sound and its echo don't clip, at a peak of ${peak.toFixed(2)}`, "0.1 < highestSample && highestSample < 0.9")

  const hasNotice = `document.body.textContent.includes("can't play the forest's sound")`
  await expect("a browser with sound shows no notice", `!${hasNotice}`)
  await send("Page.addScriptToEvaluateOnNewDocument", { source: "delete window.AudioContext" })
  await send("Page.navigate", { url: address })
  await expect("the page loads without audio", `!!${button("Join the chorus")}`)
  await click("Join the chorus")
  await expect("a browser without sound says so", hasNotice)
}

await withChromium(listen)
