import test_tabs { BrowserTab, css, wait }
import ./playing { aim_at, begin, draw, height_of, stage }

with test_tabs

const player_ribbons = css(".voice-player .ribbon")

fn register_aimed_at(tab: BrowserTab) -> Text { tab.texts(css(".aim"))[0].cut(' ').0 }

test "the pointer's height is the pitch, from a roar up to a whine" {
  tab = begin()
  for (pitch, register) in [(700, "roar"), (3000, "hoot"), (6000, "whistle"), (8000, "whine")] {
    aim_at(tab, pitch)
    expect register_aimed_at(tab) == register
  }

  expect tab.count(player_ribbons) == 0
}

test "a call that's dragged off the stage goes on at the highest pitch, and ends out there" {
  tab = begin()
  aim_at(tab, 3000)
  tab.pointer_down()
  tab.point_at(stage, 200.0, -10.0)
  expect playing.is_calling(tab) and tab.texts(css(".aim")) == ["whine · 7.5 kHz"]
  tab.pointer_up()
  expect not playing.is_calling(tab) and tab.count(player_ribbons) == 1
}

test "a call leaves a haze in its own band and the two beside it, which fades" {
  set_time_limit(120s)
  tab = begin()
  draw(tab, [4250], 200ms)
  expect tab.count(css(".habit")) == 3
  expect (tab.bounding_boxes(css(".habit"))[1].y - tab.bounding_box(stage).y).is_near(
    height_of(tab, 4500),
    1.0,
  )
  wait(12s)
  expect tab.count(css(".habit")) == 0
}

test "a second finger neither bends nor ends the first one's call" {
  tab = begin()
  tab.finger_down(stage, 100.0, height_of(tab, 700))
  tab.finger_down(stage, 200.0, height_of(tab, 8000), finger: 2)
  tab.finger_move(stage, 200.0, height_of(tab, 6000), finger: 2)
  tab.finger_up(finger: 2)
  expect playing.is_calling(tab) and register_aimed_at(tab) == "roar"
  tab.cancel_touch()
  expect not playing.is_calling(tab) and tab.count(player_ribbons) == 1
}

test "Space calls, and the arrows bend the call" {
  tab = begin()
  tab.focus(stage)
  tab.key_down("space")
  tab.key_down("down")
  wait(4s)
  tab.key_up("down")
  expect playing.is_calling(tab) and tab.texts(css(".aim")) == ["roar · 55 Hz"]
  tab.key_up("space")
  expect not playing.is_calling(tab) and tab.count(player_ribbons) == 1
}

test "Up raises the call itself, and the pitch stays put once the key is lifted" {
  tab = begin()
  tab.key_down("space")
  tab.key_down("up")
  wait(1s)
  tab.key_up("up")
  reached = tab.texts(css(".aim"))
  wait(1s)
  tab.key_up("space")
  expect register_aimed_at(tab) == "whistle" and tab.texts(css(".aim")) == reached
  expect tab.has_text(css(".caption"), "Your rising whistle")
}

test "Up and Down together hold the pitch, until one of them is lifted" {
  tab = begin()
  wait(2s)
  for key in ["up", "down", "space"] { tab.key_down(key) }
  wait(1s)
  expect tab.texts(css(".aim")) == ["hoot · 640 Hz"]
  tab.key_up("down")
  wait(1s)
  expect tab.texts(css(".aim")) == ["whistle · 1.5 kHz"]
}

test "the right button doesn't call, and nor does Space with a modifier" {
  tab = begin()
  tab.right_click(stage)
  for keys in ["ctrl+space", "alt+space", "meta+space"] { tab.press_in(stage, keys) }
  expect tab.count(player_ribbons) == 0
  tab.click(stage)
  tab.press_in(stage, "space")
  expect tab.count(player_ribbons) == 2
}

test "the keys neither bend nor end a call that the pointer is holding" {
  tab = begin()
  aim_at(tab, 6000)
  tab.pointer_down()
  tab.key_down("down")
  wait(1s)
  tab.press("space")
  tab.key_up("down")
  expect playing.is_calling(tab)
  tab.pointer_up()
  expect tab.has_text(css(".caption"), "Your level whistle") and tab.count(player_ribbons) == 1
}

test "the pointer neither bends nor ends a call that Space is holding" {
  tab = begin()
  tab.key_down("space")
  draw(tab, [700, 8000], 400ms)
  expect playing.is_calling(tab)
  tab.key_up("space")
  expect tab.has_text(css(".caption"), "Your level hoot") and tab.count(player_ribbons) == 1
}

test "a key that's still held when the breath runs out doesn't start another call" {
  tab = begin()
  tab.focus(stage)
  tab.key_down("space")
  wait(9s)
  tab.key_repeat("space")
  expect not playing.is_calling(tab) and tab.count(player_ribbons) == 1
}

// This finds the buttons by where they're drawn, so it covers any that are added later.
test "whatever is clicked, the keys work in the forest as soon as play goes on" {
  set_time_limit(120s)
  tab = begin()
  parts = tab.bounding_boxes(css(each("button", "h1, header p, .caption", "#stage")))
  expect not parts.is_empty()
  for part in parts {
    tab.point_at(css("main"), part.x + part.width / 2.0, part.y + part.height / 2.0)
    tab.pointer_down()
    tab.pointer_up()
    if tab.count(css("dialog")) > 0 { tab.press("escape") }
    tab.key_down("space")
    expect playing.is_calling(tab)
    tab.key_up("space")
  }
}

test "losing the focus lets go of the keys" {
  tab = begin()
  tab.focus(stage)
  tab.key_down("space")
  tab.key_down("down")
  tab.fire_event(stage, "blur")
  wait(3s)
  expect not playing.is_calling(tab) and register_aimed_at(tab) == "hoot"
}

test "the trail follows the pointer only during a call, and starts afresh with the next" {
  tab = begin()
  box = tab.bounding_box(stage)
  draw(tab, [700, 8000], 200ms)
  tab.point_at(stage, box.width / 4.0, box.height / 2.0)
  tab.pointer_down()
  tab.point_at(stage, box.width / 2.0, box.height / 4.0)
  tab.pointer_up()
  aim_at(tab, 700)
  expect tab.attribute(css(".trail polyline"), "points") == "25,50 50,25"
}
