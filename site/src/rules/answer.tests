import ./animal { resting }
import ./call { Call }
import ./chorus { Chorus, expected_at_50 }
import ./performing { pitch_near, sing }
import ./pitch { band_of, hertz }

fn answer_of(chorus: Chorus, species: Species) -> Call {
  chorus.animal(species).calls.last_where(call => call.answer is not none) else panic("no answer")
}

fn is_near(pitch: Pitch, expected: F64) -> Bool { hertz(pitch).is_near(expected, expected / 100.0) }

test "the owl answers a slide from 196 to 117 Hz with one from 466 to 277" {
  var chorus = Chorus(1)
  chorus.advance_to(2000)
  sing(edit chorus, [196.0, 117.0], 1400)
  chorus.advance_to(6000)
  answer = answer_of(chorus, :owl)
  expect (answer.band, answer.start, answer.end) == (6, 3800, 5200)
  expect is_near(answer.pitch_at(3800), 466.0) and is_near(answer.pitch_at(5200), 277.0)
}

// The ladderbill has just begun to answer a sweep of an octave, and nobody else will call.
fn answering_an_octave() -> Chorus {
  var chorus = expected_at_50([resting(:ladderbill, 44_000, 50_000)])
  sing(edit chorus, [311.0, 622.0], 1300)
  chorus.advance_to(47_700)
  chorus
}

test "an octave comes back as an octave, and the next plain call stays in one band" {
  var chorus = answering_an_octave()
  chorus.advance_to(54_000)
  [_, answer, plain] = chorus.animal(:ladderbill).calls else panic("expected two new calls")
  expect (answer.band, answer.start, answer.end) == (10, 47_700, 49_000)
  expect is_near(answer.pitch_at(47_700), 807.0) and is_near(answer.pitch_at(49_000), 1614.0)
  for time in plain.start..=plain.end { expect band_of(plain.pitch_at(time)) == plain.band }
}

test "a wide answer is drowned out in its own band, and not by a voice that it sweeps past" {
  (held, length) = each((1500.0, 1300), (1100.0, 240))
  var chorus = answering_an_octave()
  sing(edit chorus, [held, held], 2000)
  answer = answer_of(chorus, :ladderbill)
  expect (answer.band, answer.start, answer.end) == (10, 47_700, 47_700 + length)
}

fn answer_in(band: Band, species: Species, tune: [F64]) -> Call {
  var chorus = Chorus(1)
  sing(edit chorus, tune, species.length)
  Call { species, band, start: 0, end: species.length, answer: Answer(0, chorus.player_calls[0]) }
}

test "the dove answers a lopsided dip round the middle of its band" {
  answer = answer_in(7, :dove, [622.0, 392.0, 494.0])
  for (time, expected) in [(0, 605.0), (650, 381.0), (1300, 480.0)] {
    expect is_near(answer.pitch_at(time), expected)
  }
}

test "the bat answers a rise that's narrower than a band as it always has" {
  answer = answer_in(13, :bat, [1319.0, 1661.0])
  expect is_near(answer.pitch_at(0), 2418.0) and is_near(answer.pitch_at(500), 3047.0)
}
