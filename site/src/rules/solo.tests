import ./animal { resting }
import ./chorus { Chorus, expected_at_50 }
import ./performing { after_calls, call }
import ./timing { sunrise }

test "the calls that set a beat aren't solos, and nor is an early or a late one" {
  expect after_calls([2000, 8000, 14_400]).solos.all == []
  expect after_calls([2000, 8000, 14_000, each(19_400, 20_600)]).solos.all == []
}

test "a solo that nobody breaks lasts as long as the call, and counts from one second" {
  (length, score) = each((2000, 2000), (1000, 1000), (980, 0))
  var chorus = expected_at_50([])
  call(edit chorus, 50_000, length)
  chorus.advance_to(55_000)
  expect chorus.solos.all == [Solo { start: 50_000, end: 50_000 + length }]
  expect chorus.solos.score() == score
}

test "a solo ends when an animal breaks in, and doesn't go on once that animal is done" {
  (ready_at, end, score) = each((50_200, 51_200, 1200), (49_800, 50_800, 0))
  var chorus = expected_at_50([resting(:wren, 47_200, ready_at)])
  call(edit chorus, 50_000, each(2000, 5000))
  expect chorus.solos.all == [Solo { start: 50_000, end, broken_by: :wren }]
  expect chorus.solos.score() == score
}

// The wren's call runs from 47.9 to 49.5 s, or else, out of patience, from 49.5 s on.
test "an animal that's still calling leaves no solo, but one that has just finished does" {
  (since, ready_at, score) = each((47_000, 47_900, 2000), (47_200, 48_500, 0))
  var chorus = expected_at_50([resting(:wren, since, ready_at)])
  call(edit chorus, 49_500, 2000)
  expect chorus.solos.all.map(solo => solo.length()) == [score]
}

test "a solo outlasts the beat, and ends with the player's breath" {
  var chorus = expected_at_50([])
  call(edit chorus, 50_000, 9000)
  expect chorus.rhythm.beat is none and chorus.solos.score() == 8000
}

test "the total is rounded down, and not each solo" {
  all = [1060, 1060, 980, 1060].map(length => Solo { start: 0, end: length })
  expect Solos { all }.score() == 3100
}

fn score_of(seed: Int, length: Int, interval: Int) -> Int {
  var chorus = Chorus(seed)
  for start in 1000..sunrise by interval { call(edit chorus, start, length) }
  chorus.advance_to(sunrise)
  chorus.solos.score()
}

test "a player who leaves the animals room scores well, and one who leaves none doesn't" {
  seed = each(0..10)
  expect score_of(seed, 2000, 6000) > 45_000
  expect score_of(seed, 3000, 4000) < 20_000
  expect score_of(seed, 8000, 8400) < 20_000
}

test "a morning of only listening scores nothing" {
  var chorus = Chorus(1)
  chorus.advance_to(sunrise)
  expect chorus.solos.score() == 0
}
