import test_tabs { css, wait }
import ../playing { begin, draw }

with test_tabs

// The imitation is at 147 Hz, and the tap at 2 kHz.
test "an answer is counted as it begins, even if the player has called again since" {
  tab = begin()
  wait(3s)
  draw(tab, [1702], 900ms)
  wait(100ms)
  draw(tab, [6221], 100ms)
  wait(100ms)
  expect tab.texts(css("#answered")) == ["0 of 8 answered"]
  wait(300ms)
  expect tab.texts(css("#answered")) == ["1 of 8 answered"]
}
