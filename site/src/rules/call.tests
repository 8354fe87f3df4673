import ./player_call { PlayerCall }

test "the owl's two notes fall from the top of its band to the bottom" {
  hoot = Call { species: :owl, band: 5, start: 1000, end: 2400 }
  expect [1000, 1700, 2400].map(time => hoot.pitch_at(time)) == [2999, 2750, 2500]
  expect [1000, 1350, 1700, 2050].map(time => hoot.loudness_at(time).round_to(3))
    == [0.0, 1.0, 0.0, 1.0]
  expect [999, 1000, 2399, 2400].map(time => hoot.is_sounding(time)) == [false, true, true, false]
}

test "a call that's broken off loses the rest of its tune, and isn't hurried through it" {
  hoot = Call { species: :owl, band: 5, start: 1000, end: 1350 }
  expect (hoot.pitch_at(1350), hoot.loudness_at(1350)) == (2875, 1.0)
}

fn answer_to(tune: [Pitch], species: Species, band: Band) -> Call {
  var call = PlayerCall(0, tune[0])
  for pitch in tune[1..] {
    call.hold()
    call.bend(pitch)
  }

  Call { species, band, start: 1000, end: 1000 + species.length, answer: Answer(0, call) }
}

test "an answer sings the player's tune from first to last, in place of the animal's own" {
  hoot = answer_to([3200, 3500, 2300, 1500], :owl, 5)
  expect [1000, 1400, 1800, 2380].map(time => hoot.pitch_at(time)) == [2925, 2999, 2700, 2500]
}

// A whole breath has 400 steps.
type Tune = List<Pitch> where 1 <= it.size <= 400

test "each pitch of any tune comes back in its turn, to within a cent" (
  tune: Tune,
  species: Species,
  band: Band,
) {
  answer = answer_to(tune, species, band)
  sorted = tune.sorted()
  (lowest, highest) = (sorted[0], sorted[tune.size - 1])
  for i, pitch in tune {
    // A pitch may last only 1.25 ms, so this takes the millisecond that's nearest its middle.
    time = 1000 + (species.length * (2 * i + 1) + tune.size) / (2 * tune.size)
    from_middle = 250 * (2 * pitch - lowest - highest) / max(highest - lowest, 500)
    expect (answer.pitch_at(time) - (500 * band + 250 + from_middle)).abs() <= 1
  }
}
