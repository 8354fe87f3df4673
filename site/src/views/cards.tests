import test_tabs { css, wait }
import ../playing { begin }

with test_tabs

test "the cards say what each animal is doing" {
  tab = begin()
  wait(2200ms)
  expect tab.texts(css(".animal small"))
    == ["asleep", "calling", "resting", "asleep", "asleep", "asleep", "asleep", "asleep"]
}
