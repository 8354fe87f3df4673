import ../rules/pitch { Band }

fn croak(band: Band, start: Int) -> Call { Call { species: :toad, band, start, end: start + 900 } }

test "a ribbon goes out along its top and back along its bottom" {
  samples = [
    Sample { time: 0, pitch: 500, loudness: 0.0 },
    Sample { time: 20, pitch: 1500, loudness: 1.0 },
  ]
  expect ribbon(samples) == "M0,8000 20,6925 20,7075 0,8000Z"
}

test "a wait leads up to its call" {
  expect wait_before(Call { ..croak(3, 5000), waited: 1200 }) == "M3800,6750 H5000"
}

test "only a change of band is drawn as a move" {
  expect moves_between([]) == ""
  expect moves_between([croak(3, 0), croak(3, 2100), croak(5, 5000)])
    == "M3000,6750 C4000,6750 4000,5750 5000,5750"
}

test "a rising shape is sketched from the bottom left to the top right" {
  expect sketch(:rising).starts_with("M0,100 4,98 ") and sketch(:rising).ends_with(" 200,0")
}
