fn after_level_call(pitch: Pitch, length: Int) -> Chorus {
  var chorus = Chorus(1)
  chorus.advance_to(2600)
  chorus.start_call(pitch)
  chorus.advance_to(2600 + length)
  chorus.end_call()
  chorus
}

test "an answer isn't announced until it has begun" {
  expect latest_call(Chorus(1), none) is none
  var chorus = after_level_call(1700, 900)
  expect latest_call(chorus, none) == "Your level roar lasted 0.9 s. The Barrel Toad heard that…"
  chorus.advance_to(4000)
  expect latest_call(chorus, :bat) == "Your level roar lasted 0.9 s. The Barrel Toad answered you!"
}

test "an earlier answer isn't announced as the answer to a new call" {
  var chorus = after_level_call(1700, 900)
  chorus.advance_to(5000)
  expect chorus.answering_count() == 1
  chorus.start_call(1700)
  chorus.advance_to(5600)
  chorus.end_call()
  expect latest_call(chorus, none) == "Your level roar lasted 0.6 s. The Barrel Toad heard that…"
}

test "a miss gets advice for the nearest animal, or for the one that's being studied" {
  chorus = after_level_call(2400, 200)
  expect latest_call(chorus, none)
    == "Your level hoot lasted 0.2 s. For the Barrel Toad: take longer."
  expect latest_call(chorus, :howler)
    == "Your level hoot lasted 0.2 s. For the Ember Howler: call lower, go up then down, take longer."
  expect latest_call(after_level_call(2400, 3000), :bat)
    == "Your level hoot lasted 3.0 s. For the Thimble Bat: call higher, slide up, be quicker."
}

test "a good imitation of a sleeper says why it got no answer" {
  expect latest_call(after_level_call(7100, 2000), none)
    == "Your level whine lasted 2.0 s. That's the Glass Cicada's call, but it was asleep."
}

test "the player's favorite register is the one they spent longest in" {
  var chorus = after_level_call(1700, 900)
  for start in [5000, 6000] {
    chorus.advance_to(start)
    chorus.start_call(6000)
    chorus.advance_to(start + 300)
    chorus.end_call()
  }

  expect summary(chorus)
    == "You made 3 calls, and liked best to roar. 1 of the 8 animals answered you."
}
