import test_tabs { becomes_true, css, open_tab, role, wait }
import ./playing { begin, is_calling, stage }

with test_tabs

const countdown = role(:timer)

test "the welcome shows all eight animals calling, and joining starts from daybreak" {
  tab = open_tab("/")
  expect tab.count(css(".scroll svg > g:has(.ribbon)")) == 8
  expect not tab.is_visible("Pause")
  tab.click("Join the chorus")
  expect tab.is_visible("Pause") and tab.is_focused(stage) and not is_calling(tab)
  expect tab.count(css(".ribbon")) == 0
  expect tab.texts(css("header p"))
    == ["Score 0.0 s", "No beat", "0 of 8 answered", "Sunrise in 4:00"]
}

test "an interruption ends the call and stops the clock, until play resumes" {
  tab = begin()
  wait(1500ms)
  tab.key_down("space")
  expect is_calling(tab)
  match each("p", "?", "hide") {
    "hide" => {
      tab.hide()
      tab.show()
    }
    key => tab.press(key)
  }

  wait(3s)
  expect not is_calling(tab) and tab.count(css("dialog")) == 1
  tab.press("escape")
  tab.key_up("space")
  expect tab.texts(countdown) == ["Sunrise in 3:59"] and tab.is_focused(stage)
  wait(2s)
  expect tab.texts(countdown) == ["Sunrise in 3:57"]
}

test "the welcome's chorus can't be paused, and so can't be resumed as a game" {
  tab = open_tab("/")
  tab.press(each("p", "?"))
  expect tab.is_visible("Join the chorus") and tab.count(css("dialog")) == 0
}

test "when the page stalls, the forest moves on by only a quarter of a second a frame" {
  tab = begin()
  tab.set_frame_rate(1)
  wait(10s)
  expect tab.texts(countdown) == ["Sunrise in 3:58"]
}

test "the buttons pause, mute and help, and then give the keys back to the forest" {
  tab = begin()
  tab.click("Unmute")
  expect not tab.is_visible("Unmute")
  tab.press("m")
  expect tab.is_visible("Unmute")
  for (open, close) in [("Pause", "Resume"), ("How to play", "Back to the forest")] {
    tab.click(open)
    tab.click(close)
    expect tab.count(css("dialog")) == 0 and tab.is_focused(stage)
  }
}

test "after a click on Unmute, Space calls and doesn't mute again" {
  tab = begin()
  tab.click("Unmute")
  tab.key_down("space")
  expect is_calling(tab)
  tab.key_up("space")
  expect tab.is_visible("Mute")
}

test "holding M until it repeats unmutes, and doesn't mute again" {
  tab = begin()
  tab.key_down("m")
  tab.key_repeat("m")
  tab.key_up("m")
  expect tab.is_visible("Mute")
}

test "every shortcut acts when its key goes down, and not again while it's held" {
  key = commands.all[each(0..commands.all.size)].keys
  tab = begin()
  before = tab.screen()
  tab.key_down(key)
  after = tab.screen()
  expect after != before
  for _ in 0..3 {
    tab.key_repeat(key)
    expect tab.screen() == after
  }
}

test "P resumes a pause wherever the focus is in it, and holding P doesn't pause again" {
  tab = begin()
  tab.press("p")
  match each("heading", "column", "text") {
    "column" => tab.click("Moves")
    "text" => tab.click(css(".summary"))
    else => {}
  }

  tab.key_down("p")
  for _ in 0..2 {
    expect tab.count(css("dialog")) == 0 and tab.is_focused(stage)
    tab.key_repeat("p")
  }

  tab.key_up("p")
  wait(2500ms)
  expect tab.texts(countdown) == ["Sunrise in 3:58"]
}

test "P doesn't close the help, and no other shortcut ends a pause" {
  (first, second) = each(("?", "p"), ("p", "m"), ("p", "?"))
  tab = begin()
  tab.press(first)
  before = tab.screen()
  tab.press(second)
  expect tab.count(css("dialog")) == 1 and tab.screen() == before
}

test "starting over forgets the player's calls" {
  tab = begin()
  tab.press("space")
  wait(2s)
  expect tab.count(css(".voice-player .ribbon")) == 1
  tab.click("Pause")
  tab.click("Start over")
  expect tab.count(css(".ribbon")) == 0 and tab.texts(countdown) == ["Sunrise in 4:00"]
}

test "the forest, its cards and the tallies fit a phone, upright or on its side" {
  (width, height) = each((360, 640), (740, 360))
  tab = begin()
  tab.resize(width, height)
  cards = tab.bounding_box(css(".cards"))
  expect cards.y + cards.height <= F64(height)
  expect not tab.overflows_horizontally(css("header"))
  tab.click("Pause")
  expect not tab.overflows_horizontally(css(".tallies"))
  expect tab.bounding_box(css("table")).width < tab.bounding_box(css("dialog")).width
}

test "the welcome and the help teach the beat, solos, the score, the best and leaving room" {
  tab = open_tab("/")
  topics = ["beat", "solo", "score", "best", "room between your calls"]
  expect topics.all(topic => tab.has_text(css(".welcome"), topic))
  tab.click("Join muted")
  tab.press("?")
  expect topics.all(topic => tab.has_text(css(".help"), topic))
}

test "the whole welcome fits a phone, with a best to show" {
  (width, height) = each((360, 640), (640, 360))
  tab = open_tab("/")
  tab.store(:local, "a-gap-in-the-dawn/best", "30000")
  tab.resize(width, height)
  expect tab.is_visible("Your best is 30.0 s.")
  expect tab.bounding_boxes(css(".welcome > *"))
    .all(box => box.y >= 0.0 and box.y + box.height <= F64(height))
}

test "pressing things at random breaks nothing" {
  set_time_limit(180s)
  tab = begin()
  tab.set_frame_rate(2)
  expect tab.run_random_steps(40) succeeds
}

// The player's voice starts in band 8, which covers the dove's whole range. The dove wakes at 13 s,
// and has 3.5 s of patience.
test "the dove's wait for a gap shows on its card, in the picture and in the report" {
  tab = begin()
  wait(12s)
  tab.key_down("space")
  expect becomes_true(2s, () => tab.count(css(".voice-dove .patience.waiting")) == 1)
  wait(1400ms)
  expect tab.count(css(".voice-dove .patience[style*=' 60%']")) == 1
  wait(2500ms)
  expect tab.attribute(css(".voice-dove .wait"), "d") == "M13000,5250 H16500"

  tab.press("p")
  expect tab.texts(css("tr:has(.voice-dove) td")) == ["Velvet Dove", "1", "0", "0", "3.5 s", "0"]
  expect tab.count(css(".strokes[d*=',4250 ']")) == 1
}

test "a welcome that's left open never reaches sunrise" {
  set_time_limit(120s)
  tab = open_tab("/")
  tab.set_frame_rate(4)
  wait(190s)
  expect tab.is_visible("Join the chorus")
}
