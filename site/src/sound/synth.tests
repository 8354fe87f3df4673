const rate = 48_000

// Returns the left channel and then the right.
fn record(edit synth: Synth, milliseconds: Int) -> (List<F64>, List<F64>) {
  frames = rate * milliseconds / 1000
  var block = List.filled(2 * frames, F32(0.0))
  synth.fill(edit block)
  (
    List.filled_by(frames, i => F64(block[2 * i])),
    List.filled_by(frames, i => F64(block[2 * i + 1])),
  )
}

fn peak(samples: [F64]) -> F64 {
  var highest = 0.0
  for sample in samples { highest = max(highest, sample.abs()) }
  highest
}

fn cycles(samples: [F64]) -> Int {
  var count = 0
  for i in 1..samples.size {
    if samples[i - 1] > 0.0 and samples[i] <= 0.0 { count += 1 }
  }

  count
}

test "a tone is played at its pitch, on its side" {
  var synth = Synth(F64(rate))
  synth.play([none, Tone { hertz: 440.0, volume: 0.2, pan: 1.0 }])
  (left, right) = record(edit synth, 250)
  expect cycles(right) == 110
  expect peak(right).is_near(0.197, 0.001) and peak(left) == 0.0
}

test "a tone starts without a click, and fades when it's released" {
  var synth = Synth(F64(rate))
  synth.play([Tone { hertz: 3000.0, volume: 0.4 }])
  expect peak(record(edit synth, 1).0) < 0.02
  expect peak(record(edit synth, 100).0) > 0.19
  synth.play([none])
  expect peak(record(edit synth, 150).0) > 0.15
  expect peak(record(edit synth, 10).0) == 0.0
}

test "a held note stops if the page stalls" {
  var synth = Synth(F64(rate))
  synth.play([Tone { hertz: 440.0, volume: 0.4 }])
  var is_heard = List<Bool>()
  for _ in 0..4 { is_heard.push(peak(record(edit synth, 250).0) > 0.0) }
  expect is_heard == [true, true, true, false]
}

test "nine roars at once don't clip" {
  var synth = Synth(F64(rate))
  roar = Tone { hertz: 80.0, volume: 0.4, timbre: Timbre { brightness: 5.0, growl: 1.0 } }
  synth.play(List.filled(9, some(roar)))
  expect 0.5 < peak(record(edit synth, 200).0) < 1.0
}

// The amplitude of one frequency in the samples.
fn strength_at(samples: [F64], hertz: F64) -> F64 {
  var along = 0.0, across = 0.0
  for i, sample in samples {
    angle = tau * hertz * F64(i) / F64(rate)
    along += sample * angle.cos()
    across += sample * angle.sin()
  }

  2.0 * along.hypot(across) / F64(samples.size)
}

// Plays the tones until they've settled, and lists the multiples of 50 Hz that stand out.
fn frequencies_heard(edit synth: Synth, tones: [Tone?]) -> List<Int> {
  synth.play(tones)
  _ = record(edit synth, 150)
  (left, _) = record(edit synth, 100)
  List.filled_by(40, i => 50 * (i + 1)).filter(hertz => strength_at(left, F64(hertz)) > 0.01)
}

test "a voice follows its tone for as long as tones keep coming, while another holds its own" {
  var synth = Synth(F64(rate))
  steady = Tone { hertz: 300.0, volume: 0.2 }
  for hertz in [500, 1900, 400, 400, 400] {
    expect frequencies_heard(edit synth, [steady, Tone { hertz: F64(hertz), volume: 0.2 }])
      == [300, hertz]
  }
}

test "a new call begins on its own pitch, and doesn't slide there from the last" {
  var synth = Synth(F64(rate))
  expect frequencies_heard(edit synth, [Tone { hertz: 2000.0, volume: 0.2 }]) == [2000]
  expect frequencies_heard(edit synth, []) == []
  synth.play([Tone { hertz: 200.0, volume: 0.2 }])
  expect cycles(record(edit synth, 50).0) == 10
}

fn frequencies_of(timbre: Timbre) -> List<Int> {
  var synth = Synth(F64(rate))
  frequencies_heard(edit synth, [Tone { hertz: 400.0, volume: 0.2, timbre }])
}

test "brightness adds an overtone, a growl the octave below, and a flutter a tone on each side" {
  expect frequencies_of(Timbre {}) == [400]
  expect frequencies_of(Timbre { brightness: 0.6 }) == [400, 800]
  expect frequencies_of(Timbre { growl: 1.0 }).has(200)
  expect frequencies_of(Timbre { flutter: 1.0, flutter_hertz: 50.0 }) == [350, 400, 450]
}
