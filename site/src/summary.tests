import ./rules/performing { after_calls, call }

test "the player's favorite register is the one they spent longest in" {
  var chorus = after_calls([2600], length: 900, pitch: 1700)
  for start in [5000, 6000] { call(edit chorus, start, 300, pitch: 6000) }
  expect sum_up(chorus)
    == "You made 3 calls, and liked best to roar. 1 of the 8 animals answered you."
}
