import test_tabs { css, wait }
import ../playing { begin }

with test_tabs

test "the owl's first call is drawn where and when it sounded, and scrolls out of the picture" {
  tab = begin()
  first_hoot = css(`.voice-owl .ribbon[d^="M400,5501 "][d*=" 1800,6000 "]`)
  expect tab.count(css(".ribbon")) == 0
  wait(3s)
  expect tab.count(css(".ribbon")) == 2 and tab.count(first_hoot) == 1
  wait(30s)
  expect tab.count(first_hoot) == 0
}
