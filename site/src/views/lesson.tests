import test_tabs { becomes_true, css, wait }
import ../playing { begin, draw, height_of, stage }
import ../summary { everyone_answered }

with test_tabs

const caption = css(".caption")

test "a card opens its lesson, and closes it again" {
  tab = begin()
  tab.click("Thimble Bat")
  tab.click("Moss Owl")
  expect tab.texts(css(".lesson p > *")) == [
    "Moss Owl: slide down for 1.4 s",
    "Its range is 131 Hz to 554 Hz. It waits up to 5.0 s for a gap.",
  ]
  expect tab.is_focused(stage)
  for sketch in [".track", ".pace", ".voice-owl .tune path"] {
    expect tab.count(css("{sketch}[d^='M0,0 '][d$=' 200,100']")) == 1
  }

  lesson = tab.bounding_box(css(".lesson"))
  top = lesson.y - tab.bounding_box(stage).y
  expect top.is_near(height_of(tab, 4000), 1.0)
  expect (top + lesson.height).is_near(height_of(tab, 1500), 1.0)

  tab.click("Moss Owl")
  expect tab.count(css(".lesson")) == 0
}

test "a lesson closes as its own animal begins an answer, and not for another's or an old one" {
  set_time_limit(120s)
  tab = begin()
  tab.resize(390, 800)
  (lesson, owl_answering) = (css(".lesson"), css(".climber.voice-owl .is-answering.remark"))
  tab.click("Moss Owl")
  wait(2600ms)
  draw(tab, [1700], 900ms)
  expect becomes_true(2s, () => tab.has_text(caption, "The Barrel Toad answered you!"))
  for _ in 0..2 {
    draw(tab, [3400, 3000, 2600, 2200], 1200ms)
    expect tab.has_text(caption, "The Moss Owl heard that…") and tab.count(lesson) == 1
    expect becomes_true(3s, () => tab.has_text(caption, "The Moss Owl answered you!"))
    expect tab.count(owl_answering) == 1 and tab.count(lesson) == 0
    tab.click("Moss Owl, has answered you")
    wait(2s)
  }

  tab.click("Pause")
  tab.click("Start over")
  expect tab.count(lesson) == 1
}

test "the calls are drawn over the lesson" {
  tab = begin()
  tab.click("Moss Owl")
  expect tab.count(css(".lesson ~ .picture")) == 1
}

test "drawing what each lesson says wins over all eight animals" {
  set_time_limit(180s)
  tab = begin()
  tab.set_frame_rate(4)
  wait(33s)
  tab.set_frame_rate(10)
  lessons: List<(Text, List<Int>, Duration)> = [
    ("Ember Howler: go up then down for 2.4 s", [400, 1500, 400], 2400ms),
    ("Barrel Toad: keep level for 0.9 s", [1700], 900ms),
    ("Moss Owl: slide down for 1.4 s", [3500, 2000], 1400ms),
    ("Velvet Dove: go down then up for 1.3 s", [4600, 3300, 4600], 1300ms),
    ("Ladderbill: slide up for 1.3 s", [4000, 6000], 1300ms),
    ("Tinsel Wren: wobble up and down for 1.6 s", [5000, 6500, 5000, 6500], 1600ms),
    ("Thimble Bat: slide up for 0.5 s", [6000, 7500], 500ms),
    ("Glass Cicada: keep level for 2.8 s", [7700], 2800ms),
  ]

  for done, (lesson, pitches, length) in lessons {
    expect not tab.is_visible(everyone_answered)
    tab.click(lesson.cut(':').0)
    expect tab.texts(css(".lesson strong")) == [lesson]
    draw(tab, pitches, length)
    expect becomes_true(4s, () => tab.texts(css("#answered")) == ["{done + 1} of 8 answered"])
  }

  expect tab.count(css(".seal")) == 8
  expect becomes_true(1s, () => tab.is_visible(everyone_answered))
}
