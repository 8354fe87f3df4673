// The SVG paths of the pictures. Across is time, in milliseconds, and up is pitch, in cents.
import ../rules/call { Call }
import ../rules/pitch { middle_of, pitch_count }
import ../rules/player_call { PlayerCall }
import ../rules/shape { Shape }
import ../rules/timing { step_length }

// How far a ribbon reaches above and below its pitch when it's loudest.
const ribbon_reach = 75.0

data Sample { time: Int, pitch: Int, loudness: F64 }

pub fn y_of(pitch: Int) -> Int { pitch_count - pitch }

pub fn percent_up(pitch: Int) -> F64 { (100.0 * F64(pitch) / F64(pitch_count)).round_to(2) }

fn point(time: Int, pitch: Int) -> Text { "{time},{y_of(pitch)}" }

// An outline that follows the pitch, and is as thick as the sound is loud.
fn ribbon(samples: [Sample]) -> Text {
  upper = samples.map(sample => point(sample.time, sample.pitch + reach(sample)))
  lower = samples.map(sample => point(sample.time, sample.pitch - reach(sample)))
  "M{upper.join(" ")} {lower.reversed().join(" ")}Z"
}

fn reach(sample: Sample) -> Int { (sample.loudness * ribbon_reach).round().to_int_clamped() }

pub fn call_ribbon(call: Call) -> Text {
  var samples = List<Sample>()
  for time in call.start..=call.end by step_length {
    samples.push(Sample { time, pitch: call.pitch_at(time), loudness: call.loudness_at(time) })
  }

  ribbon(samples)
}

// The player's voice is steady, but its ribbon tapers over a few steps at each end.
pub fn player_ribbon(call: PlayerCall) -> Text {
  var samples = List<Sample>()
  for i, pitch in call.pitches {
    steps_from_end = min(i + 1, call.pitches.size - i)
    loudness = min(F64(steps_from_end) / 5.0, 1.0)
    samples.push(Sample { time: call.start + i * step_length, pitch, loudness })
  }

  ribbon(samples)
}

// A curve from the end of the player's call to the start of its answer.
pub fn link(call: PlayerCall, answer: Call) -> Text {
  swerve(call.end(), call.latest_pitch(), answer.start, answer.pitch_at(answer.start))
}

// The time that an animal spent listening for an opening before a call.
pub fn wait_before(call: Call) -> Text {
  "M{point(call.start - call.waited, middle_of(call.band))} H{call.start}"
}

// A curve for each time that an animal changed bands between one call and the next.
pub fn moves_between(calls: [Call]) -> Text {
  var path = ""
  for i, call in calls {
    next = calls.get(i + 1) else break
    if next.band == call.band { continue }
    path.add(swerve(call.end, call.pitch_at(call.end), next.start, next.pitch_at(next.start)))
  }

  path
}

fn swerve(start: Int, from: Int, end: Int, to: Int) -> Text {
  middle = (start + end) / 2
  "M{point(start, from)} C{point(middle, from)} {point(middle, to)} {point(end, to)}"
}

// A shape by itself, in a box of 200 by 100.
pub fn sketch(shape: Shape) -> Text {
  points = List.filled_by(
    51,
    i => "{4 * i},{(100.0 - 100.0 * shape.height_at(F64(i) / 50.0)).round_to(1)}",
  )
  "M{points.join(" ")}"
}

// A level dash for each call.
pub fn dashes(calls: [Call]) -> Text {
  calls.map(call => "M{point(call.start, middle_of(call.band))} H{call.end}").join("")
}

// The lines that join those dashes.
pub fn course(calls: [Call]) -> Text {
  var path = ""
  for i, call in calls {
    next = calls.get(i + 1) else break
    path.add(swerve(call.end, middle_of(call.band), next.start, middle_of(next.band)))
  }

  path
}

// One of the player's calls, as a plain line.
pub fn stroke(call: PlayerCall) -> Text {
  var path = "M"
  for i, pitch in call.pitches { path.add("{point(call.start + i * step_length, pitch)} ") }
  "{path}H{call.end()}"
}
