test "the owl's two notes fall from the top of its band to the bottom" {
  hoot = Call { species: :owl, band: 5, start: 1000, end: 2400 }
  expect [1000, 1700, 2400].map(time => hoot.pitch_at(time)) == [2999, 2750, 2500]
  expect [1000, 1350, 1700, 2050].map(time => hoot.loudness_at(time).round_to(3))
    == [0.0, 1.0, 0.0, 1.0]
  expect [999, 1000, 2399, 2400].map(time => hoot.is_sounding(time)) == [false, true, true, false]
}

test "a call that's broken off loses the rest of its tune, and isn't hurried through it" {
  hoot = Call { species: :owl, band: 5, start: 1000, end: 1350 }
  expect (hoot.pitch_at(1350), hoot.loudness_at(1350)) == (2875, 1.0)
}
