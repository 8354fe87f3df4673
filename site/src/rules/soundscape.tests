fn habit_at(band: Band) -> Habits {
  var habits = Habits()
  for _ in 0..100 { habits.step(band) }
  habits
}

test "crowding adds up the noise, the player's habit and a neighbor's perch" {
  heard = Soundscape { voices: [3], perches: [3, 8], player: 5, habits: habit_at(7) }
  bands: List<Band> = [1, 2, 3, 4, 5, 6, 7, 8, 9]
  expect bands.map(band => heard.noise(band)) == [0, 1, 3, 3, 3, 2, 1, 0, 0]
  expect bands.map(band => heard.crowding(band)) == [0, 1000, 3200, 3000, 3000, 3250, 3500, 1450, 0]
  expect bands.filter(band => heard.drowns_out(band)) == [3, 4, 5]
  expect bands.filter(band => heard.is_open(band, 1000)) == [1, 8, 9]
}

test "three voices leave no opening, however far off they are" {
  expect Soundscape { voices: [1, 3] }.is_open(12, 1000)
  expect not Soundscape { voices: [1, 3, 5] }.is_open(12, 1000)
}

test "with a beat, an opening needs a silent band, a silent player and time, and nothing else" {
  beat = Beat { interval: 6000, expected_at: 50_000, call_length: 2000 }
  expect Soundscape { beat, voices: [1, 3, 5, 7, 9, 14, 16] }.is_open(12, 49_500)
  expect not Soundscape { beat }.is_open(12, 49_520)
  expect not Soundscape { beat, voices: [11] }.is_open(12, 49_500)
  expect not Soundscape { beat, player: 0 }.is_open(12, 49_500)
}

test "in a quiet forest every animal stays at home" (species: Species) {
  expect Soundscape {}.least_crowded(species) == species.home
}

test "the owl moves no further than it has to" {
  expect Soundscape { perches: [5] }.least_crowded(:owl) == 4
  expect Soundscape { voices: [4] }.least_crowded(:owl) == 6
  expect Soundscape { player: 4 }.least_crowded(:owl) == 7
  expect Soundscape { habits: habit_at(5), perches: [3] }.least_crowded(:owl) == 7
}

test "the choice is the first of the range, sorted by crowding" (
  heard: Soundscape,
  species: Species,
) {
  var range = List<Band>()
  for band in species.lowest..=species.highest { range.push(band) }
  range.sort_by(band => (heard.crowding(band), (band - species.home).abs()))
  expect heard.least_crowded(species) == range[0]
}
