import test_tabs { BrowserTab, css, wait }
import ../playing { begin, call_every }

with test_tabs

const count = css(".cue .count")

fn beat_shown(tab: BrowserTab) -> Text { tab.texts(css("#beat"))[0] }

test "the beat and its countdown show from the end of the third call until the player is late" {
  tab = begin()
  wait(2s)
  call_every(tab, 6s, 2)
  tab.key_down("space")
  wait(2s)
  expect beat_shown(tab) == "No beat" and tab.count(count) == 0
  tab.key_up("space")
  expect beat_shown(tab) == "Beat 6.0 s" and tab.texts(count) == ["4.0"]
  wait(3400ms)
  expect tab.texts(count) == ["0.6"]
  for time in [100ms, 1s] {
    wait(time)
    expect tab.texts(count) == ["Now"]
  }

  wait(100ms)
  expect beat_shown(tab) == "No beat" and tab.count(count) == 0
}

test "a minute's pause changes neither the beat nor when the player is expected" {
  tab = begin()
  wait(2s)
  call_every(tab, 6s, 2)
  call_every(tab, 3s, 1)
  tab.click("Pause")
  wait(1m)
  tab.click("Resume")
  expect beat_shown(tab) == "Beat 6.0 s" and tab.texts(count) == ["3.0"]
  wait(3s)
  tab.key_down("space")
  expect tab.texts(count) == ["6.0"]
}

test "the bar is in view for the last three seconds, and meets the present on the beat" {
  set_time_limit(120s)
  (width, height) = each((1280, 800), (360, 640))
  tab = begin()
  tab.resize(width, height)
  call_every(tab, 6s, 2)
  call_every(tab, 3s, 1)
  (picture, scroll) = (tab.bounding_box(css(".picture")), tab.bounding_box(css(".scroll")))
  second = scroll.width / 20.0
  for seconds_left in [3.0, 2.0, 1.0, 0.0] {
    bar = tab.bounding_box(css(".cue .bar"))
    middle = bar.x + bar.width / 2.0
    expect (middle - picture.x - picture.width).is_near(seconds_left * second, 2.0)
    expect bar.width.is_near(second, 1.0) and middle < F64(width)
    wait(1s)
  }
}

test "the top bar, the cue and the caption agree when a held call sets a new beat" {
  tab = begin()
  wait(1s)
  call_every(tab, 3s, 3, length: 500ms)
  wait(400ms)
  call_every(tab, 3700ms, 1, length: 3600ms)
  expect beat_shown(tab) == "Beat 3.4 s" and tab.texts(count) == ["Now"]
  expect tab.texts(css(".caption span"))[0] == "Your level hoot lasted 3.6 s."
  expect tab.texts(css(".timing"))[0].ends_with(". You were late, but that set a new beat.")
  wait(300ms)
  expect beat_shown(tab) == "No beat"
  expect tab.texts(css(".timing"))[0].ends_with(". Now you're late, and the beat is lost.")
}
