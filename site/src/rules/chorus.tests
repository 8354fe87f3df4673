import ./pitch { middle_of }

fn pass(edit chorus: Chorus, time: Int) { chorus.advance_to(chorus.now + time) }

fn hold(edit chorus: Chorus, band: Band, time: Int) {
  chorus.start_call(middle_of(band))
  pass(edit chorus, time)
  chorus.end_call()
}

fn bands_since(chorus: Chorus, species: Species, time: Int) -> Set<Band> {
  Set.of(chorus.animal(species).calls.filter(call => call.start >= time).map(call => call.band))
}

test "left alone, each animal keeps to its home band until the sun is up" {
  var chorus = Chorus(1)
  chorus.advance_to(999_999)
  expect chorus.now == 240_000 and chorus.is_over()
  for animal in chorus.animals {
    expect animal.calls.size >= 20
    expect animal.calls.all(call => call.band == animal.species.home and not call.was_broken_off())
  }
}

test "the owl keeps out of a band that the player favors, and comes home once that's forgotten" {
  var chorus = Chorus(each(1, 2, 3))
  chorus.advance_to(40_000)
  for _ in 0..6 {
    hold(edit chorus, 5, 2000)
    pass(edit chorus, 3000)
  }

  away = bands_since(chorus, :owl, 42_000)
  expect away.size > 0 and not away.has(5)

  chorus.advance_to(200_000)
  expect bands_since(chorus, :owl, 170_000) == Set.of([Band(5)])
}

test "the player's call records each step's pitch, and can't be started twice" {
  var chorus = Chorus(1)
  chorus.bend_call(1)
  chorus.start_call(1000)
  pass(edit chorus, 40)
  chorus.start_call(7000)
  chorus.bend_call(1600)
  chorus.end_call()
  chorus.end_call()
  expect chorus.player_calls.map(call => call.pitches) == [[1000, 1000, 1600]]
  expect (chorus.player_calls[0].end(), chorus.player_calls[0].average_pitch()) == (60, 1200)
}

test "a call ends when the player runs out of breath, or at sunrise" {
  var chorus = Chorus(1)
  chorus.start_call(1000)
  chorus.advance_to(239_000)
  chorus.start_call(1000)
  chorus.advance_to(241_000)
  chorus.start_call(1000)
  expect chorus.voice is none
  expect chorus.player_calls.map(call => call.length()) == [8000, 1000]
}

test "an animal hears the player and the others who are awake, but not itself" {
  var chorus = Chorus(1)
  chorus.advance_to(2000)
  chorus.start_call(5100)
  expect chorus.heard_by(:owl) == Soundscape { voices: [3], perches: [3], player: 10 }
  expect chorus.heard_by(:toad) == Soundscape { voices: [], perches: [5], player: 10 }
}
