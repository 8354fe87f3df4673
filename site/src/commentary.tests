import random
import ./rules/animal { resting }
import ./rules/chorus { Chorus, expected_at_50 }
import ./rules/performing { after_calls, call, hoot, sing, slide }
import ./rules/pitch { hertz, nearest_pitch }
import ./rules/shape { Shape }

test "before any call, the caption says how to make one" {
  expect about_call(Chorus(1), each(none, :owl))
    == "Press and hold in the forest. Move up to whistle and down to roar, or pick an animal to learn its call."
}

test "an answer isn't announced until it has begun" {
  var chorus = after_calls([2600], length: 900, pitch: 1700)
  expect about_call(chorus, none) == "Your level roar lasted 0.9 s. The Barrel Toad heard that…"
  chorus.advance_to(4000)
  expect about_call(chorus, :bat) == "Your level roar lasted 0.9 s. The Barrel Toad answered you!"
}

test "an earlier answer isn't announced as the answer to a new call" {
  var chorus = after_calls([2600], length: 900, pitch: 1700)
  chorus.advance_to(5000)
  expect chorus.answering_count() == 1
  call(edit chorus, 5000, 600, pitch: 1700)
  expect about_call(chorus, none) == "Your level roar lasted 0.6 s. The Barrel Toad heard that…"
}

test "a miss gets advice for the nearest animal, or for the one that's being studied" {
  chorus = after_calls([2600], length: 200, pitch: 2400)
  expect about_call(chorus, none)
    == "Your level hoot lasted 0.2 s. For the Barrel Toad: take longer."
  expect about_call(chorus, :howler)
    == "Your level hoot lasted 0.2 s. For the Ember Howler: call lower, go up then down, take longer."
  expect about_call(after_calls([2600], length: 3000, pitch: 2400), :bat)
    == "Your level hoot lasted 3.0 s. For the Thimble Bat: call higher, slide up, be quicker."
}

test "a good imitation of a sleeper says why it got no answer" {
  expect about_call(after_calls([2600], length: 2000, pitch: 7100), none)
    == "Your level whine lasted 2.0 s. That's the Glass Cicada's call, but it was asleep."
}

test "an on-beat call gets advice only while a lesson is open" {
  var chorus = expected_at_50([])
  call(edit chorus, 50_000, 2000)
  expect about_call(chorus, none) == "Your level hoot lasted 2.0 s."
  expect about_beat(chorus) == "Your solo lasted 2.0 s."
  expect about_call(chorus, :owl) == "Your level hoot lasted 2.0 s. For the Moss Owl: slide down."

  // The advice doesn't turn up during the next call, or when the beat is lost.
  chorus.advance_to(each(53_000, 56_000, 57_000))
  chorus.start_call(hoot)
  expect about_call(chorus, none) == "Your level hoot lasted 2.0 s."
}

test "a call that sets the beat or misses it still gets advice, even during the next" {
  advised = "Your level hoot lasted 2.0 s. For the Moss Owl: slide down."
  var chorus = after_calls([2000, 8000, 14_000])
  chorus.advance_to(20_000)
  chorus.start_call(hoot)
  expect about_call(chorus, none) == advised
  for missed in [25_000, 27_000] {
    expect about_call(after_calls([2000, 8000, 14_000, 20_000, missed]), none) == advised
  }
}

test "a call that begins in the same step as an on-beat tap is early, and gets advice" {
  var chorus = expected_at_50([])
  call(edit chorus, 50_000, 0)
  call(edit chorus, 50_000, 2000)
  expect about_call(chorus, none) == "Your level hoot lasted 2.0 s. For the Moss Owl: slide down."
  expect about_beat(chorus)
    == "Your solo lasted 0.0 s, too short to count. You were early, and lost the beat."
}

test "an on-beat call still says who answered, or that it was a sleeper's" {
  var chorus = expected_at_50([])
  call(edit chorus, 50_000, 900)
  chorus.advance_to(52_000)
  expect about_call(chorus, none) == "Your level hoot lasted 0.9 s. The Barrel Toad answered you!"

  chorus = after_calls([2000, 8000, 14_000])
  call(edit chorus, 20_000, 2000, pitch: 7100)
  expect was_on_beat(chorus)
  expect about_call(chorus, none)
    == "Your level whine lasted 2.0 s. That's the Glass Cicada's call, but it was asleep."
}

fn after_rise(start: Int, from: F64, to: F64, length: Int = 700) -> Chorus {
  var chorus = Chorus(1)
  sing(edit chorus, start, slide([from, to], length))
  chorus
}

test "if another animal takes an imitation, the caption points toward the studied one's home" {
  var chorus = after_rise(40_000, 1319.0, 1661.0)
  expect about_call(chorus, :bat)
    == "Your rising whistle lasted 0.7 s. The Ladderbill heard that… For the Thimble Bat: call higher."
  chorus.advance_to(44_000)
  answered = "Your rising whistle lasted 0.7 s. The Ladderbill answered you!"
  expect about_call(chorus, :bat) == "{answered} For the Thimble Bat: call higher."
  expect about_call(chorus, each(none, :ladderbill, :wren)) == answered

  expect about_call(after_rise(40_000, 1500.0, 1900.0), :ladderbill)
    == "Your rising whistle lasted 0.7 s. The Thimble Bat heard that… For the Ladderbill: call lower."
}

test "a call that's too long for the studied animal isn't only pointed toward its home" {
  expect about_call(after_rise(40_000, 1319.0, 1661.0, length: 1300), :bat)
    == "Your rising whistle lasted 1.3 s. The Ladderbill heard that…"
}

// The ladderbill would have answered this call, but wakes at 25 s.
test "nobody is pointed toward an animal that slept through their call, even once it has woken" {
  var chorus = after_rise(10_000, 1319.0, 1661.0)
  chorus.advance_to(each(14_000, 30_000))
  expect about_call(chorus, :ladderbill)
    == "Your rising whistle lasted 0.7 s. The Thimble Bat answered you!"
}

test "the caption says when a beat is set, and that a call was early or late" {
  expect about_beat(Chorus(1)) is none and about_beat(after_calls([2000, 8000])) is none
  expect about_beat(after_calls([2000, 8000, 14_000]))
    == "You have a beat! Call again as the gold bar arrives."
  expect about_beat(after_calls([2000, 8000, 14_000, 19_400]))
    == "You were early, and lost the beat."
  expect about_beat(after_calls([2000, 8000, 14_000, 20_600]))
    == "You were late, and lost the beat."
  expect about_beat(after_calls([2000, 8000, 14_000, 19_500, 24_900]))
    == "You were early, but that set a new beat."
  expect about_beat(after_calls([2000, 8000, 14_000, 20_500, 27_100]))
    == "You were late, but that set a new beat."
}

test "the caption says how long a solo was, and who broke in" {
  (ready_at, expected) = each(
    (60_000, "Your solo lasted 2.0 s."),
    (50_200, "The Tinsel Wren broke in after a solo of 1.2 s."),
    (49_800, "The Tinsel Wren broke in after a solo of 0.8 s, too short to count."),
    (49_980, "The Tinsel Wren broke in after a solo of 0.9 s, too short to count."),
    (48_800, "No solo: the Tinsel Wren was already calling."),
  )
  var chorus = expected_at_50([resting(:wren, 47_200, ready_at)])
  call(edit chorus, 50_000, 2000)
  expect about_beat(chorus) == expected
}

test "a solo is reported once it's over, and until the next call begins" {
  var chorus = expected_at_50([])
  chorus.advance_to(50_000)
  chorus.start_call(hoot)
  chorus.advance_to(51_500)
  expect about_beat(chorus) == "You're on the beat…"
  chorus.end_call()
  chorus.advance_to(57_000)
  expect about_beat(chorus) == "Your solo lasted 1.5 s. Now you're late, and the beat is lost."
  chorus.start_call(hoot)
  expect about_beat(chorus) == "You were late, and lost the beat."
}

const no_solo = "No solo: the Ember Howler was already calling."

// The fourth call is on the beat, and is held until that beat has lapsed, at 13.9 s.
fn after_held_call(length: Int) -> Chorus {
  var chorus = after_calls([1000, 4000, 7000], length: 500)
  call(edit chorus, 10_400, length)
  chorus
}

test "a call that outlasts one beat and sets another is late, and the new beat can be kept" {
  var chorus = after_held_call(3600)
  chorus.advance_to(14_100)
  expect chorus.rhythm.beat?.interval == 3400
  expect about_beat(chorus) == "{no_solo} You were late, but that set a new beat."
  chorus.advance_to(14_200)
  chorus.start_call(hoot)
  expect about_beat(chorus) == "You're on the beat…"
}

test "the new beat is lost in its turn, whether the player is silent or still holding the call" {
  (length, time) = each((3600, 14_400), (4000, 14_500))
  var chorus = after_held_call(length)
  chorus.advance_to(time)
  expect chorus.rhythm.beat is none
  expect about_beat(chorus) == "{no_solo} Now you're late, and the beat is lost."
}

// Checks the caption at each step of a morning, and returns all that it said of the beat. The calls
// are about 3.3 s apart, so they often set, keep and miss one. Each is a tap, or is held until
// about when the next is overdue.
fn check_morning(seed: Int) -> List<Text> {
  var chorus = Chorus(seed), rng = random.new(seed), told = List<Text>()
  while not chorus.is_over() {
    length = if rng.below(3) == 0 { rng.between(170, 195) } else { rng.below(10) }
    for step in 0..max(length + 1, rng.between(148, 182)) {
      had_beat = chorus.rhythm.beat is not none
      if step == 0 { chorus.start_call(hoot) }
      if step == length { chorus.end_call() }
      chorus.advance_to(chorus.now + 20)
      news = about_beat(chorus) else ""
      if chorus.rhythm.beat is not none {
        expect not news.contains("lost")
      } else {
        expect not news.contains("new beat") and not news.contains("You have a beat")
        if had_beat { expect news.contains("lost") }
      }

      if told.last() != news { told.push(news) }
    }
  }

  told
}

test "the caption says that a beat is lost as it goes, and never while the player has one" {
  var told = List<Text>()
  for seed in 0..20 { told += check_morning(seed) }

  // The mornings have to have tried a solo that outlasts its beat and sets another.
  expect told.any(news => news.ends_with(". You were late, but that set a new beat."))
}

test "no word on a call is longer than the one that the caption keeps room for" {
  (shape, length) = (Shape.all[each(0..Shape.all.size)], each(400, 1300, 7900))
  for band in 0..16 {
    var chorus = Chorus(1)
    heights = List.filled_by(11, i => F64(500 * band) + 600.0 * shape.height_at(F64(i) / 10.0))
    sing(edit chorus, 40_000, slide(heights.map(cents => hertz(nearest_pitch(cents))), length))
    chorus.advance_to(chorus.now + 4000)
    for studied in Species.all {
      expect about_call(chorus, studied).size <= longest_about_call.size
    }
  }
}

test "nor is any word on the beat" (miss: Miss, has_beat: Bool, broken_by: Species?) {
  solo = Solo { start: 0, end: each(0, 800, 8000), broken_by }
  expect "{describe_solo(solo)} {describe_miss(miss, has_beat)}".size <= longest_about_beat.size
}
