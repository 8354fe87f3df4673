import test_tabs { css, wait }
import ../playing { begin }

test "the sun climbs as the morning goes on" with test_tabs {
  tab = begin()
  expect tab.attribute(css(".sun"), "cy") == "600"
  wait(24s)
  expect tab.attribute(css(".sun"), "cy") == "585"
}
