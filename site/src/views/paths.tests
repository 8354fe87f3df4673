import ../rules/pitch { Band }

fn croak(band: Band, start: Int) -> Call { Call { species: :toad, band, start, end: start + 900 } }

test "a ribbon goes out along its top and back along its bottom" {
  samples = [
    Sample { time: 0, pitch: 500, loudness: 0.0 },
    Sample { time: 20, pitch: 1500, loudness: 1.0 },
  ]
  expect ribbon(samples) == "M0,8000 20,6925 20,7075 0,8000Z"
}

test "a call that's broken off is drawn only as far as it went" {
  outline = call_ribbon(Call { ..croak(3, 1000), end: 1300 })
  expect outline.contains(" 1300,6750 1300,6750 ") and not outline.contains(" 1320,")
}

test "a wait leads up to its call" {
  expect wait_before(Call { ..croak(3, 5000), waited: 1200 }) == "M3800,6750 H5000"
}

test "only a change of band is drawn as a move" {
  expect moves_between([]) == ""
  expect moves_between([croak(3, 0), croak(3, 2100), croak(5, 5000)])
    == "M3000,6750 C4000,6750 4000,5750 5000,5750"
}

test "a rising shape is sketched from the bottom left to the top right" {
  expect sketch(:rising).starts_with("M0,100 4,98 ") and sketch(:rising).ends_with(" 200,0")
}

test "the chart has a dash for each call, and a line between each two" {
  calls = [croak(3, 0), croak(1, 2100)]
  expect dashes(calls) == "M0,6750 H900M2100,7750 H3000"
  expect course(calls) == "M900,6750 C1500,6750 1500,7750 2100,7750"
}

test "the player's call is drawn at its own times and pitches, and linked to its answer" {
  var call = PlayerCall(1000, 500)
  call.hold()
  call.bend(2500)
  expect stroke(call) == "M1000,8000 1020,6000 H1040"
  expect player_ribbon(call) == "M1000,7985 1020,5985 1020,6015 1000,8015Z"
  expect link(call, croak(3, 1440)) == "M1040,6000 C1240,6000 1240,6750 1440,6750"
}
