import ../rules/performing { sing, slide }

test "only those who are calling have a tone, at the pitch of their call" {
  var chorus = Chorus(1)
  chorus.advance_to(760)
  chorus.start_call(4800)
  tones = tones_of(chorus)

  // The owl is 360 ms into a fall of 1400 ms from 3000 cents to 2500, which is 2871 cents.
  expect tones.map(tone => tone?.hertz.round() else 0.0)
    == [0.0, 0.0, 289.0, 0.0, 0.0, 0.0, 0.0, 0.0, 880.0]
  expect tones.filter_map(tone => tone?.volume.round_to(2)) == [0.23, 0.2]
}

const player = 8

test "the player's voice follows each bend, stays there, and stops with the call" {
  var chorus = Chorus(1)
  chorus.start_call(2400)
  for (pitch, expected) in [(3600, 440.0), (7200, 3520.0), (0, 55.0)] {
    chorus.advance_to(chorus.now + 100)
    chorus.bend_call(pitch)
    expect tones_of(chorus)[player]?.hertz.round() == expected
    chorus.advance_to(chorus.now + 100)
    expect tones_of(chorus)[player]?.hertz.round() == expected
  }

  chorus.end_call()
  expect tones_of(chorus)[player] is none
}

test "the player's voice is a rough roar, a pure whistle or a buzzing whine" {
  (roar, whistle, whine) =
    (player_tone(700).timbre, player_tone(5500).timbre, player_tone(8000).timbre)
  expect roar.growl > 0.9 and roar.brightness > 3.0
  expect whistle.growl == 0.0 and whistle.flutter == 0.0 and whistle.brightness < 0.5
  expect whine.flutter > 0.5 and whine.flutter_hertz > 60.0 and whine.brightness < 0.5
}

test "the player can be heard at every pitch" (pitch: Pitch) {
  expect 0.05 < player_tone(pitch).volume <= 0.4
}

test "an answer sounds the player's tune, and is louder than a plain call" {
  var chorus = Chorus(1)
  sing(edit chorus, 2000, List.filled(45, Pitch(3900)) + List.filled(15, Pitch(3600)))

  // The tune drops by 300 cents when it's three quarters over. The owl sings it in band 5, where
  // 2900 cents are 294 Hz and 2600 are 247.
  for (time, expected) in [(3600, 294.0), (4600, 294.0), (4660, 247.0), (4960, 247.0)] {
    chorus.advance_to(time)
    expect tones_of(chorus)[Int(Species.owl)]?.hertz.round() == expected
  }

  answer = chorus.animal(:owl).calls[1]
  expect animal_tone(answer, 3900).volume
    > animal_tone(Call { ..answer, answer: none }, 3900).volume
}

test "a wide answer sounds at its full size" {
  var chorus = Chorus(1)
  sing(edit chorus, 2000, slide([196.0, 117.0], 1400))
  for (time, expected) in [(3800, 466.0), (4500, 359.0), (5180, 277.0)] {
    chorus.advance_to(time)
    heard = tones_of(chorus)[Int(Species.owl)]?.hertz else 0.0
    expect heard.is_near(expected, expected / 100.0)
  }
}

test "each animal sounds just while it calls, in that call's band and in a voice of its own" {
  var chorus = Chorus(1), timbres = List<Timbre>(), pans = List<F64>()
  for now in 20..60_000 by 20 {
    // The player sweeps up through the forest again and again, which drives animals from home.
    chorus.start_call(now / 2 % 8500)
    chorus.bend_call(now / 2 % 8500)
    chorus.advance_to(now)
    tones = tones_of(chorus)
    for place, animal in chorus.animals {
      sounding = animal.calls.first_where(call => call.start <= now < call.end)
      expect tones[place].map(band_heard) == sounding.map(call => Int(call.band))
      tone = tones[place] else continue
      if not timbres.has(tone.timbre) { timbres.push(tone.timbre) }
      if not pans.has(tone.pan) { pans.push(tone.pan) }
    }
  }

  expect (timbres.size, pans.size) == (8, 8)
  expect chorus.animals.any(animal => animal.calls.any(call => call.was_broken_off()))
}

fn band_heard(tone: Tone) -> Int {
  (1200.0 * (tone.hertz / 55.0).log2()).round().to_int_clamped() / 500
}
