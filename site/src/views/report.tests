import test_tabs { becomes_true, css, wait }
import ../playing { begin, draw, is_calling }

with test_tabs

test "a pause before anyone has called has nothing to count" {
  tab = begin()
  tab.click("Pause")
  expect tab.texts(css(".summary")) == ["You only listened, so the forest had the air to itself."]
  expect tab.texts(css("tr:has(.voice-owl) td")) == ["Moss Owl", "0", "0", "0", "0.0 s", "0"]
}

test "a pause shows that the owl was drowned out, moved and answered" {
  tab = begin()
  wait(600ms)
  draw(tab, [2950, 2550], 1s)
  wait(1500ms)
  expect tab.texts(css("#answered")) == ["1 of 8 answered"]
  tab.click("Pause")
  expect tab.texts(css("tr:has(.voice-owl) td")) == ["Moss Owl", "2", "1", "1", "0.0 s", "1"]
  expect tab.texts(css("tr:has(.voice-toad) td")) == ["Barrel Toad", "1", "0", "0", "0.0 s", "0"]

  // It called in band 5. It answered in band 7, since the toad was calling in band 3.
  expect tab.count(css(`.voice-owl .dashes[d^="M400,5750 "]`)) == 1
  expect tab.count(css(`.voice-owl .answers[d*=",4750 "]:not([d*=",5750 "])`)) == 1
}

// The calls are at 100 Hz and 2 kHz.
test "of two registers that tie, the lower is the favorite, and the table begins at the top" {
  tab = begin()
  wait(1s)
  for pitch in each([1035, 6221], [6221, 1035]) {
    draw(tab, [pitch], 200ms)
    wait(800ms)
  }

  tab.click("Pause")
  expect tab.texts(css(".summary"))
    == ["You made 2 calls, and liked best to roar. Nobody answered you."]
  names = tab.texts(css(".name"))
  expect names.first() == "Glass Cicada" and names.last() == "Ember Howler"
}

test "sunrise ends a held call, outlasts a press of Space, and leads to another dawn" {
  set_time_limit(120s)
  tab = begin()
  tab.set_frame_rate(4)
  tab.click("Moss Owl")
  wait(238s)
  expect tab.count(css(".lesson")) == 1
  tab.key_down("space")
  expect is_calling(tab) and not tab.is_visible("The sun is up")
  wait(3s)
  tab.key_up("space")
  tab.press("space")
  expect not is_calling(tab) and tab.is_visible("The sun is up")
  expect tab.texts(css(".summary"))
    == ["You made 1 call, and liked best to hoot. Nobody answered you."]

  tab.click("Another dawn")
  wait(1500ms)
  expect tab.count(css(".lesson")) == 0
  expect tab.texts(css("header p"))
    == ["Score 0.0 s", "No beat", "0 of 8 answered", "Sunrise in 3:59"]
}

// The dialog opens over the forest, so any of its buttons may appear under the player's finger.
test "no tap or key that was meant for the forest throws the morning's chart away" {
  set_time_limit(120s)
  tab = begin()
  tab.set_frame_rate(4)
  wait(239s)
  expect becomes_true(3s, () => tab.is_visible("The sun is up"))
  for _ in 0..3 {
    for key in ["space", "up", "down"] { tab.press(key) }
    for label in tab.texts(css("dialog button")) {
      if tab.is_enabled(label) { tab.click(label) }
      expect tab.is_visible("The sun is up")
    }

    wait(250ms)
  }

  expect becomes_true(1s, () => tab.is_enabled("Another dawn"))
}
