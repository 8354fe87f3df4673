// Connects the synthesizer to the browser's audio, and keeps it in step with the chorus.
import browser
import random
import sound
import widgets/toasts
import ../morning
import ./synth { Synth }
import ./tones { Tone, tones_of }

const echo_seconds = 2.2
const echo_volume = 0.5

pub var is_muted = false

// The audio is set up only once, so a browser that has none gets only one notice.
var has_tried_audio = false
var audio: AudioContext? = none

live is_audible = morning.phase == :playing and not @is_muted

pub fn set_muted(muted: Bool) { @is_muted = muted }

pub fn toggle_mute() { @is_muted = not @is_muted }

// A browser lets sound start only after a click, and a phone may suspend it while the page is
// hidden. So this runs each time that the player begins, resumes or unmutes.
task wake {
  run while @is_audible

  if not @has_tried_audio {
    @has_tried_audio = true
    if window.supports("AudioContext") { @audio = AudioContext() } else { apologize() }
  }

  context = @audio else return
  if context.state != :running {
    await context.resume() catch _ { apologize() }
  }
}

fn audible_tones() -> List<Tone?> {
  if @is_audible { tones_of(morning.chorus) } else { [] }
}

task play {
  run while @audio is not none

  context = @audio else return
  rate = context.sample_rate
  var (node, synth) =
    await sound.keep(context, () => Synth(rate), Synth.fill, channels: 2) else return apologize()
  node.connect(context.destination)
  add_echo(context, node)
  loop {
    _ = await Window.next_frame()
    tones = audible_tones()
    await synth.run((edit it) => it.play(tones))
  }
}

fn apologize() {
  toasts.show(
    "This browser can't play the forest's sound here, but you can still call and watch.",
    kind: :warning,
  )
}

// The trees scatter a sound into noise that dies away.
fn add_echo(context: AudioContext, source: AudioNode) {
  length = (context.sample_rate * echo_seconds).to_int_clamped(1, 1_000_000)
  response = AudioBuffer(length: length, number_of_channels: 2, sample_rate: context.sample_rate)
  for channel in 0..2 {
    response.copy_to_channel(Float32Array(dying_noise(length, channel)), channel)
  }

  echo = ConvolverNode(context, buffer: response)
  volume = GainNode(context, gain: echo_volume)
  source.connect(echo)
  echo.connect(volume)
  volume.connect(context.destination)
}

fn dying_noise(length: Int, seed: Int) -> List<F32> {
  var rng = random.new(seed)
  List.filled_by(length, i => F32((rng.float() - 0.5) * (-7.0 * F64(i) / F64(length)).exp()))
}
