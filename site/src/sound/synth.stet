// Makes the chorus's sound, one sample at a time.
import math { pi, tau }
import ./tones { Timbre, Tone }

// Tones arrive once a frame, and a voice glides to each over about this many seconds.
const glide_time = 0.012

// If no tones arrive for this many seconds, the page has stalled, and a held note shouldn't drone
// on.
const longest_hold = 0.4

// The phases count cycles.
type Voice {
  target: Tone = Tone { hertz: 0.0, volume: 0.0 },
  hertz: F64 = 0.0,
  volume: F64 = 0.0,
  phase: F64 = 0.0,
  flutter_phase: F64 = 0.0,
}

fn Voice.is_silent(self) -> Bool { @target.volume == 0.0 and @volume < 0.00001 }

fn Voice.aim_at(edit self, tone: Tone) {
  // A new call begins on its own pitch, and doesn't slide there from the last one.
  if @volume < 0.001 { @hertz = tone.hertz }
  @target = tone
}

fn Voice.release(edit self) { @target.volume = 0.0 }

fn Voice.next_sample(edit self, seconds: F64, rumble: F64) -> F64 {
  @hertz += (@target.hertz - @hertz) * seconds / glide_time
  @volume += (@target.volume - @volume) * seconds / glide_time

  // A growl repeats every other cycle, so the phase runs to 2.
  @phase = (@phase + @hertz * seconds).floor_mod(2.0)
  @flutter_phase = (@flutter_phase + @target.timbre.flutter_hertz * seconds).floor_mod(1.0)
  pulse = 1.0 - @target.timbre.flutter * (0.5 + 0.5 * (tau * @flutter_phase).cos())
  wave(@target.timbre, @phase, rumble) * pulse * @volume
}

// A sine wave that's bent by a copy of itself gains overtones. Bending it by noise, and by a wave
// an octave below, makes it growl.
fn wave(timbre: Timbre, phase: F64, rumble: F64) -> F64 {
  roughness = timbre.growl * (0.7 * (pi * phase).sin() + rumble)
  (tau * phase + timbre.brightness * (tau * phase).sin() + roughness).sin()
}

// `rumble` is slow noise, which roughens a growl. `held_for` is the time since the latest tones.
pub type Synth {
  seconds_per_sample: F64,
  voices: List<Voice> = [],
  held_for: F64 = 0.0,
  noise_state: u32 = 1,
  rumble: F64 = 0.0,
}

pub fn Synth.new(sample_rate: F64) -> Synth { Synth { seconds_per_sample: 1.0 / sample_rate } }

// Gives each voice its tone. A voice that has none fades out.
pub fn Synth.play(edit self, tones: [Tone?]) {
  @held_for = 0.0
  while @voices.size < tones.size { @voices.push(Voice {}) }
  for i, edit voice in @voices {
    if i < tones.size and tones[i] is some(tone) { voice.aim_at(tone) } else { voice.release() }
  }
}

// Fills a block with pairs of samples, left and then right.
pub fn Synth.fill(edit self, edit block: [F32]) {
  if @held_for > longest_hold { @play([]) }
  for frame in 0..block.size / 2 {
    (left, right) = @next_frame()

    // However many voices pile up, tanh keeps their sum from clipping.
    block[2 * frame] = F32(left.tanh())
    block[2 * frame + 1] = F32(right.tanh())
  }
}

fn Synth.next_frame(edit self) -> (F64, F64) {
  @held_for += @seconds_per_sample
  @stir_rumble()
  var left = 0.0, right = 0.0
  for edit voice in @voices {
    if voice.is_silent() { continue }
    sample = voice.next_sample(@seconds_per_sample, @rumble)
    left += sample * (1.0 - voice.target.pan) / 2.0
    right += sample * (1.0 + voice.target.pan) / 2.0
  }

  (left, right)
}

// White noise from a linear congruential generator, with its hiss filtered out.
fn Synth.stir_rumble(edit self) {
  @noise_state = @noise_state *% 1_664_525 +% 1_013_904_223
  white = F64(@noise_state) / F64(u32.max_value()) - 0.5
  @rumble = 0.96 * @rumble + 0.6 * white
}
