import test_tabs { BrowserTab, becomes_true, css, wait }
import ../playing { aim_at, begin, call_every, draw, height_of, stage }

with test_tabs

const caption = css(".caption")

test "a card opens its lesson, and closes it again" {
  tab = begin()
  tab.click("Thimble Bat")
  tab.click("Moss Owl")
  expect tab.texts(css(".lesson p > *")) == [
    "Moss Owl: slide down for 1.4 s",
    "Its range is 131 Hz to 554 Hz. It waits up to 5.0 s for a gap.",
  ]
  expect tab.is_focused(stage)
  for sketch in [".track", ".pace", ".voice-owl .tune path"] {
    expect tab.count(css("{sketch}[d^='M0,0 '][d$=' 200,100']")) == 1
  }

  lesson = tab.bounding_box(css(".lesson"))
  top = lesson.y - tab.bounding_box(stage).y
  expect top.is_near(height_of(tab, 4000), 1.0)
  expect (top + lesson.height).is_near(height_of(tab, 1500), 1.0)

  tab.click("Moss Owl")
  expect tab.count(css(".lesson")) == 0
}

test "following the caption's advice gets an answer, and a seal on that animal's card alone" {
  tab = begin()
  tab.click("Moss Owl")
  wait(2s)
  draw(tab, [5000], 300ms)
  expect tab.has_text(caption, "For the Moss Owl: call lower, slide down, take longer.")
  expect tab.count(css(".seal")) == 0

  draw(tab, [3400, 3000, 2600, 2200], 1200ms)
  wait(2s)
  expect tab.texts(caption) == ["Your falling hoot lasted 1.2 s. The Moss Owl answered you!"]
  expect tab.count(css(".seal")) == 1 and tab.is_visible("Moss Owl, has answered you")
  expect tab.count(css(".answer-link")) == 1 and tab.count(css(".voice-owl .answer")) == 1
}

// The ladderbill's call differs in as many ways, and its home is as near.
test "the briefest tap lasts a tenth of a second, and is advised of the lower of two animals" {
  tab = begin()
  wait(2s)
  tab.press("space")
  expect tab.texts(caption)
    == ["Your level hoot lasted 0.1 s. For the Velvet Dove: go down then up, take longer."]
}

// The call is at 147 Hz.
test "a pause ends a held imitation, and its answer waits until play resumes" {
  tab = begin()
  wait(3s)
  aim_at(tab, 1702)
  tab.pointer_down()
  wait(900ms)
  tab.press("p")
  wait(10s)
  expect tab.texts(css(".summary"))
    == ["You made 1 call, and liked best to roar. Nobody answered you."]
  tab.press("p")
  expect tab.texts(caption) == ["Your level roar lasted 0.9 s. The Barrel Toad heard that…"]
  wait(500ms)
  expect tab.texts(caption) == ["Your level roar lasted 0.9 s. The Barrel Toad answered you!"]
}

// The wren wakes at 19 s, and has a second's patience.
test "the caption also tells of a solo, and its longest words leave the stage its height" {
  set_time_limit(120s)
  tab = begin()
  tab.set_frame_rate(5)
  tab.click("Ember Howler")
  wait(1200ms)
  call_every(tab, 6s, 3)
  call_every(tab, 7s, 1, length: 1s)
  expect tab.texts(css(".caption span")) == [
    "Your level hoot lasted 1.0 s. For the Ember Howler: call lower, go up then down, take longer.",
    "The Tinsel Wren broke in after a solo of 0.8 s, too short to count. Now you're late, and the beat is lost.",
  ]
  expect_stage_unmoved(tab)
}

fn expect_stage_unmoved(tab: BrowserTab) {
  fresh = begin()
  for (width, height) in [(360, 640), (620, 800), (740, 360), (830, 800), (1280, 800)] {
    tab.resize(width, height)
    fresh.resize(width, height)
    expect tab.bounding_box(stage) == fresh.bounding_box(stage)
  }
}

test "the caption gives no advice on the beat, until a lesson is opened" {
  tab = begin()
  tab.set_frame_rate(5)
  wait(2s)
  call_every(tab, 6s, 4)
  expect tab.texts(css(".caption span"))[0] == "Your level hoot lasted 2.0 s."
  expect tab.has_text(caption, "solo")
  tab.click("Moss Owl")
  expect tab.has_text(caption, "For the Moss Owl: call lower, slide down.")
}

// The rise is from 1319 to 1661 Hz. The calls set a beat, so that the caption is a long one.
test "the caption points toward the studied animal's home, and leaves the stage its height" {
  set_time_limit(120s)
  tab = begin()
  tab.set_frame_rate(4)
  wait(33s)
  tab.set_frame_rate(10)
  tab.click("Thimble Bat")
  for _ in 0..4 {
    draw(tab, [5500, 5700, 5900], 900ms)
    wait(2100ms)
  }

  wait(2s)
  expect tab.texts(css(".caption span"))[0]
    == "Your rising whistle lasted 0.9 s. The Ladderbill answered you! For the Thimble Bat: call higher."
  expect tab.has_text(css(".timing"), "Now you're late, and the beat is lost.")
  expect_stage_unmoved(tab)
}

test "a lesson closes as its own animal begins an answer, and not for another's or an old one" {
  set_time_limit(120s)
  tab = begin()
  tab.resize(390, 800)
  (lesson, owl_answering) = (css(".lesson"), css(".climber.voice-owl .is-answering.remark"))
  tab.click("Moss Owl")
  wait(2600ms)
  draw(tab, [1700], 900ms)
  expect becomes_true(2s, () => tab.has_text(caption, "The Barrel Toad answered you!"))
  for _ in 0..2 {
    draw(tab, [3400, 3000, 2600, 2200], 1200ms)
    expect tab.has_text(caption, "The Moss Owl heard that…") and tab.count(lesson) == 1
    expect becomes_true(3s, () => tab.has_text(caption, "The Moss Owl answered you!"))
    expect tab.count(owl_answering) == 1 and tab.count(lesson) == 0
    tab.click("Moss Owl, has answered you")
    wait(2s)
  }

  tab.click("Pause")
  tab.click("Start over")
  expect tab.count(lesson) == 1
}

test "the calls are drawn over the lesson" {
  tab = begin()
  tab.click("Moss Owl")
  expect tab.count(css(".lesson ~ .picture")) == 1
}

test "the cards say what each animal is doing" {
  tab = begin()
  wait(2200ms)
  expect tab.texts(css(".animal small"))
    == ["asleep", "calling", "resting", "asleep", "asleep", "asleep", "asleep", "asleep"]
}

test "drawing what each lesson says wins over all eight animals" {
  set_time_limit(180s)
  tab = begin()
  tab.set_frame_rate(4)
  wait(33s)
  tab.set_frame_rate(10)
  lessons: List<(Text, List<Int>, Duration)> = [
    ("Ember Howler: go up then down for 2.4 s", [400, 1500, 400], 2400ms),
    ("Barrel Toad: keep level for 0.9 s", [1700], 900ms),
    ("Moss Owl: slide down for 1.4 s", [3500, 2000], 1400ms),
    ("Velvet Dove: go down then up for 1.3 s", [4600, 3300, 4600], 1300ms),
    ("Ladderbill: slide up for 1.3 s", [4000, 6000], 1300ms),
    ("Tinsel Wren: wobble up and down for 1.6 s", [5000, 6500, 5000, 6500], 1600ms),
    ("Thimble Bat: slide up for 0.5 s", [6000, 7500], 500ms),
    ("Glass Cicada: keep level for 2.8 s", [7700], 2800ms),
  ]

  for done, (lesson, pitches, length) in lessons {
    expect not tab.is_visible(words.everyone_answered)
    tab.click(lesson.cut(':').0)
    expect tab.texts(css(".lesson strong")) == [lesson]
    draw(tab, pitches, length)
    expect becomes_true(4s, () => tab.texts(css("#answered")) == ["{done + 1} of 8 answered"])
  }

  expect tab.count(css(".seal")) == 8
  expect becomes_true(1s, () => tab.is_visible(words.everyone_answered))
}
