import test_tabs { BrowserTab, css, wait }
import ../playing { aim_at, begin, call_every, draw, stage }

with test_tabs

const caption = css(".caption")

test "following the caption's advice gets an answer, and a seal on that animal's card alone" {
  tab = begin()
  tab.click("Moss Owl")
  wait(2s)
  draw(tab, [5000], 300ms)
  expect tab.has_text(caption, "For the Moss Owl: call lower, slide down, take longer.")
  expect tab.count(css(".seal")) == 0

  draw(tab, [3400, 3000, 2600, 2200], 1200ms)
  wait(2s)
  expect tab.texts(caption) == ["Your falling hoot lasted 1.2 s. The Moss Owl answered you!"]
  expect tab.count(css(".seal")) == 1 and tab.is_visible("Moss Owl, has answered you")
  expect tab.count(css(".answer-link")) == 1 and tab.count(css(".voice-owl .answer")) == 1
}

// The ladderbill's call differs in as many ways, and its home is as near.
test "the briefest tap lasts a tenth of a second, and is advised of the lower of two animals" {
  tab = begin()
  wait(2s)
  tab.press("space")
  expect tab.texts(caption)
    == ["Your level hoot lasted 0.1 s. For the Velvet Dove: go down then up, take longer."]
}

// The call is at 147 Hz.
test "a pause ends a held imitation, and its answer waits until play resumes" {
  tab = begin()
  wait(3s)
  aim_at(tab, 1702)
  tab.pointer_down()
  wait(900ms)
  tab.press("p")
  wait(10s)
  expect tab.texts(css(".summary"))
    == ["You made 1 call, and liked best to roar. Nobody answered you."]
  tab.press("p")
  expect tab.texts(caption) == ["Your level roar lasted 0.9 s. The Barrel Toad heard that…"]
  wait(500ms)
  expect tab.texts(caption) == ["Your level roar lasted 0.9 s. The Barrel Toad answered you!"]
}

// The wren wakes at 19 s, and has a second's patience.
test "the caption also tells of a solo, and its longest words leave the stage its height" {
  set_time_limit(120s)
  tab = begin()
  tab.set_frame_rate(5)
  tab.click("Ember Howler")
  wait(1200ms)
  call_every(tab, 6s, 3)
  call_every(tab, 7s, 1, length: 1s)
  expect tab.texts(css(".caption span")) == [
    "Your level hoot lasted 1.0 s. For the Ember Howler: call lower, go up then down, take longer.",
    "The Tinsel Wren broke in after a solo of 0.8 s, too short to count. Now you're late, and the beat is lost.",
  ]
  expect_stage_unmoved(tab)
}

fn expect_stage_unmoved(tab: BrowserTab) {
  fresh = begin()
  for (width, height) in [(360, 640), (620, 800), (740, 360), (830, 800), (1280, 800)] {
    tab.resize(width, height)
    fresh.resize(width, height)
    expect tab.bounding_box(stage) == fresh.bounding_box(stage)
  }
}

test "the caption gives no advice on the beat, until a lesson is opened" {
  tab = begin()
  tab.set_frame_rate(5)
  wait(2s)
  call_every(tab, 6s, 4)
  expect tab.texts(css(".caption span"))[0] == "Your level hoot lasted 2.0 s."
  expect tab.has_text(caption, "solo")
  tab.click("Moss Owl")
  expect tab.has_text(caption, "For the Moss Owl: call lower, slide down.")
}

// The rise is from 1319 to 1661 Hz. The calls set a beat, so that the caption is a long one.
test "the caption points toward the studied animal's home, and leaves the stage its height" {
  set_time_limit(120s)
  tab = begin()
  tab.set_frame_rate(4)
  wait(33s)
  tab.set_frame_rate(10)
  tab.click("Thimble Bat")
  for _ in 0..4 {
    draw(tab, [5500, 5700, 5900], 900ms)
    wait(2100ms)
  }

  wait(2s)
  expect tab.texts(css(".caption span"))[0]
    == "Your rising whistle lasted 0.9 s. The Ladderbill answered you! For the Thimble Bat: call higher."
  expect tab.has_text(css(".timing"), "Now you're late, and the beat is lost.")
  expect_stage_unmoved(tab)
}
