import ./player_call { PlayerCall }

test "the owl's two notes fall from the top of its band to the bottom" {
  hoot = Call { species: :owl, band: 5, start: 1000, end: 2400 }
  expect [1000, 1700, 2400].map(time => hoot.pitch_at(time)) == [2999, 2750, 2500]
  expect [1000, 1350, 1700, 2050].map(time => hoot.loudness_at(time).round_to(3))
    == [0.0, 1.0, 0.0, 1.0]
  expect [999, 1000, 2399, 2400].map(time => hoot.is_sounding(time)) == [false, true, true, false]
}

test "a call that's broken off loses the rest of its tune, and isn't hurried through it" {
  hoot = Call { species: :owl, band: 5, start: 1000, end: 1350 }
  expect (hoot.pitch_at(1350), hoot.loudness_at(1350)) == (2875, 1.0)
}

fn answer_to(tune: [Pitch], species: Species, band: Band) -> Call {
  var call = PlayerCall(0, tune[0])
  for pitch in tune[1..] {
    call.hold()
    call.bend(pitch)
  }

  Call { species, band, start: 1000, end: 1000 + species.length, answer: Answer(0, call) }
}

// What's sung in the middle of each of the tune's steps.
fn sung(tune: [Pitch], species: Species, band: Band) -> List<Pitch> {
  answer = answer_to(tune, species, band)

  // A pitch may last only 1.25 ms, so this takes the millisecond that's nearest its middle.
  List.filled_by(
    tune.size,
    i => answer.pitch_at(1000 + (species.length * (2 * i + 1) + tune.size) / (2 * tune.size)),
  )
}

test "an answer sings the player's tune from first to last, in place of the animal's own" {
  hoot = answer_to([3200, 3500, 2300, 1500], :owl, 5)
  expect [1000, 1400, 1800, 2380].map(time => hoot.pitch_at(time)) == [3450, 3750, 2550, 1750]
}

test "a narrow tune keeps its size and its band, and a level one is sung in the middle" {
  expect sung([3000, 3250], :owl, 5) == [2625, 2875]
  expect sung([3499, 3000], :owl, 7) == [3999, 3500]
  expect sung([3000], :owl, 3) == [1750]
}

// The owl's range is from 1500 to 3999, and the cicada's is from 7000 to the top of the picture.
test "a tune that would leave the range is moved just far enough, and keeps its size" {
  expect sung([3200, 2000], :owl, 3) == [2700, 1500]
  expect sung([3200, 2000], :owl, 7) == [3999, 2799]
  expect sung([3499, 1000], :owl, 6) == [3999, 1500]
  expect sung([7000, 8000], :cicada, 16) == [7499, 8499]
  expect sung([500, 1700, 500], :howler, 0) == [0, 1200, 0]
}

test "only a tune that's wider than the whole range is squeezed, and then it fills the range" {
  expect sung([3500, 1000], :owl, 5) == [3999, 1500]
  expect sung([4998, 2500, 0], :owl, each(3, 5, 7)) == [3999, 2750, 1500]
  expect sung([0, 8499, 0], :howler, 1) == [0, 1999, 0]
}

// A whole breath has 400 steps.
type Tune = List<Pitch> where 1 <= it.size <= 400

// Few generated tunes are narrow, so `shrink` makes them so.
test "each pitch of any tune comes back in its turn, to within a cent" (
  drawn: Tune,
  shrink: u8,
  species: Species,
  perch: u8,
) {
  tune = drawn.map(pitch => Pitch(pitch / (1 + Int(shrink) % 20)))
  band = species.lowest + Int(perch) % (species.highest - species.lowest + 1)
  sorted = tune.sorted()
  (lowest, highest) = (F64(sorted[0]), F64(sorted[tune.size - 1]))
  (floor, ceiling) = (F64(500 * species.lowest), F64(500 * species.highest + 499))
  scale = (ceiling - floor) / max(highest - lowest, ceiling - floor)
  reach = scale * (highest - lowest) / 2.0
  middle = min(max(F64(500 * band + 250), floor + reach), ceiling - reach)
  for i, pitch in sung(tune, species, band) {
    expect F64(pitch).is_near(middle + scale * (F64(tune[i]) - (lowest + highest) / 2.0), 1.0)
  }
}
