import ./performing { after_calls, call, hoot }

test "three steady calls set a beat of their later interval, as the third ends" {
  var chorus = after_calls([2000, 8000])
  chorus.advance_to(14_400)
  chorus.start_call(hoot)
  chorus.advance_to(16_400)
  expect chorus.rhythm.beat is none
  chorus.end_call()
  expect chorus.rhythm.beat == Beat { interval: 6400, expected_at: 20_800, call_length: 2000 }
}

fn interval_set_by(starts: [Int]) -> Int? { after_calls(starts).rhythm.beat?.interval }

test "both intervals have to be from 3 to 12 s, and within half a second of each other" {
  expect interval_set_by([2000, 5000, 8000]) == 3000
  expect interval_set_by([2000, 14_000, 26_000]) == 12_000
  expect interval_set_by([2000, 8000, 14_500]) == 6500
  expect interval_set_by([2000, 8000, 13_500]) == 5500
  expect interval_set_by([2000, 8000, 14_600]) is none
  expect interval_set_by([2000, 4900, 7800]) is none
  expect interval_set_by([2000, 14_100, 26_200]) is none
  expect interval_set_by([2000, 4900, 8000]) is none
  expect interval_set_by([2000, 14_000, 26_100]) is none
}

test "a call within half a second of the beat keeps it, and the next is expected from its start" {
  (start, next) = each((19_500, 25_500), (20_500, 26_500))
  var chorus = after_calls([2000, 8000, 14_000])
  call(edit chorus, start, 1200)
  expect chorus.rhythm
    == Rhythm { beat: Beat { interval: 6000, expected_at: next, call_length: 1200 } }
}

test "an early call ends the beat as it begins, and sets no new one" {
  var chorus = after_calls([2000, 8000, 14_000])
  chorus.advance_to(each(19_400, 19_480))
  chorus.start_call(hoot)
  expect chorus.rhythm == Rhythm { miss: :early }
  chorus.advance_to(21_400)
  chorus.end_call()
  expect chorus.rhythm == Rhythm { miss: :early }
}

test "a call that misses one beat sets another, if the last three are steady" {
  chorus = after_calls([2000, 8000, 14_000, 19_500, 24_900])
  expect chorus.rhythm.miss == :early and chorus.rhythm.beat?.interval == 5400
}

test "the beat is gone once the player is over half a second late" {
  var chorus = after_calls([2000, 8000, 14_000])
  chorus.advance_to(20_500)
  expect chorus.rhythm.beat is not none
  chorus.advance_to(20_520)
  expect chorus.rhythm == Rhythm { miss: :overdue(26_000) }
}

test "only the first call after a lapse is late, and not once a whole interval has gone by" {
  expect after_calls([2000, 8000, 14_000, 20_600]).rhythm == Rhythm { miss: :late }
  expect after_calls([2000, 8000, 14_000, 20_600, 23_000]).rhythm == Rhythm {}
  expect after_calls([2000, 8000, 14_000, 26_000]).rhythm == Rhythm {}
}

test "a call that's held until the next is overdue leaves no beat" {
  var chorus = after_calls(each([2000, 5000], [2000, 5000, 8000]))
  call(edit chorus, chorus.now + 1000, 3520)
  expect chorus.rhythm.beat is none and chorus.rhythm.miss is some(:overdue(_))
}
