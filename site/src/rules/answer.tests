import ./animal { resting }
import ./call { Call }
import ./chorus { Chorus, expected_at_50 }
import ./performing { record_of, sing, slide }
import ./pitch { band_of, hertz }

fn answer_of(chorus: Chorus, species: Species) -> Call {
  chorus.animal(species).calls.last_where(call => call.answer is not none) else panic("no answer")
}

fn is_near(pitch: Pitch, expected: F64) -> Bool { hertz(pitch).is_near(expected, expected / 100.0) }

test "the owl answers a slide from 196 to 117 Hz with one from 466 to 277" {
  var chorus = Chorus(1)
  sing(edit chorus, 2000, slide([196.0, 117.0], 1400))
  chorus.advance_to(6000)
  answer = answer_of(chorus, :owl)
  expect (answer.band, answer.start, answer.end) == (6, 3800, 5200)
  expect is_near(answer.pitch_at(3800), 466.0) and is_near(answer.pitch_at(5200), 277.0)
}

// The ladderbill has just begun to answer a sweep of an octave, and nobody else will call.
fn answering_an_octave() -> Chorus {
  var chorus = expected_at_50([resting(:ladderbill, 44_000, 50_000)])
  sing(edit chorus, 46_000, slide([311.0, 622.0], 1300))
  chorus.advance_to(47_700)
  chorus
}

test "an octave comes back as an octave, and the next plain call stays in one band" {
  var chorus = answering_an_octave()
  chorus.advance_to(54_000)
  [_, answer, plain] = chorus.animal(:ladderbill).calls else panic("expected two new calls")
  expect (answer.band, answer.start, answer.end) == (10, 47_700, 49_000)
  expect is_near(answer.pitch_at(47_700), 807.0) and is_near(answer.pitch_at(49_000), 1614.0)
  for time in plain.start..=plain.end { expect band_of(plain.pitch_at(time)) == plain.band }
}

test "a wide answer is drowned out in its own band, and not by a voice that it sweeps past" {
  (held, length) = each((1500.0, 1300), (1100.0, 240))
  var chorus = answering_an_octave()
  sing(edit chorus, 47_700, slide([held, held], 2000))
  answer = answer_of(chorus, :ladderbill)
  expect (answer.band, answer.start, answer.end) == (10, 47_700, 47_700 + length)
}

fn answer_to(tune: [Pitch], species: Species, band: Band) -> Call {
  Call {
    species,
    band,
    start: 1000,
    end: 1000 + species.length,
    answer: Answer(0, record_of(tune)),
  }
}

// What's sung in the middle of each of the tune's steps.
fn sung(tune: [Pitch], species: Species, band: Band) -> List<Pitch> {
  answer = answer_to(tune, species, band)

  // A pitch may last only 1.25 ms, so this takes the millisecond that's nearest its middle.
  List.filled_by(
    tune.size,
    i => answer.pitch_at(1000 + (species.length * (2 * i + 1) + tune.size) / (2 * tune.size)),
  )
}

test "an answer sings the player's tune from first to last, in place of the animal's own" {
  hoot = answer_to([3200, 3500, 2300, 1500], :owl, 5)
  expect [1000, 1400, 1800, 2380].map(time => hoot.pitch_at(time)) == [3450, 3750, 2550, 1750]
}

test "a narrow tune keeps its size and its band, and a level one is sung in the middle" {
  expect sung([3000, 3250], :owl, 5) == [2625, 2875]
  expect sung([3499, 3000], :owl, 7) == [3999, 3500]
  expect sung([3000], :owl, 3) == [1750]
}

test "the dove answers a lopsided dip round the middle of its band" {
  answer = answer_to(slide([622.0, 392.0, 494.0], 1300), :dove, 7)
  for (time, expected) in [(1000, 605.0), (1650, 381.0), (2300, 480.0)] {
    expect is_near(answer.pitch_at(time), expected)
  }
}

test "the bat answers a rise that's narrower than a band round the middle of its own" {
  answer = answer_to(slide([1319.0, 1661.0], 500), :bat, 13)
  expect is_near(answer.pitch_at(1000), 2418.0) and is_near(answer.pitch_at(1500), 3047.0)
}

// The owl's range is from 1500 to 3999, and the cicada's is from 7000 to the top of the picture.
test "a tune that would leave the range is moved just far enough, and keeps its size" {
  expect sung([3200, 2000], :owl, 3) == [2700, 1500]
  expect sung([3200, 2000], :owl, 7) == [3999, 2799]
  expect sung([3499, 1000], :owl, 6) == [3999, 1500]
  expect sung([7000, 8000], :cicada, 16) == [7499, 8499]
  expect sung([500, 1700, 500], :howler, 0) == [0, 1200, 0]
}

test "only a tune that's wider than the whole range is squeezed, and then it fills the range" {
  expect sung([3500, 1000], :owl, 5) == [3999, 1500]
  expect sung([4998, 2500, 0], :owl, each(3, 5, 7)) == [3999, 2750, 1500]
  expect sung([0, 8499, 0], :howler, 1) == [0, 1999, 0]
}

// A whole breath has 400 steps.
type Tune = List<Pitch> where 1 <= it.size <= 400

// Few generated tunes are narrow, so `shrink` makes them so.
test "each pitch of any tune comes back in its turn, to within a cent" (
  drawn: Tune,
  shrink: u8,
  species: Species,
  perch: u8,
) {
  tune = drawn.map(pitch => Pitch(pitch / (1 + Int(shrink) % 20)))
  band = species.lowest + Int(perch) % (species.highest - species.lowest + 1)
  sorted = tune.sorted()
  (lowest, highest) = (F64(sorted[0]), F64(sorted[tune.size - 1]))
  (floor, ceiling) = (F64(500 * species.lowest), F64(500 * species.highest + 499))
  scale = (ceiling - floor) / max(highest - lowest, ceiling - floor)
  reach = scale * (highest - lowest) / 2.0
  middle = min(max(F64(500 * band + 250), floor + reach), ceiling - reach)
  for i, pitch in sung(tune, species, band) {
    expect F64(pitch).is_near(middle + scale * (F64(tune[i]) - (lowest + highest) / 2.0), 1.0)
  }
}
