import test_tabs { css, wait }
import ../playing { begin }

with test_tabs

test "the owl's first call is drawn where and when it sounded, and scrolls out of the picture" {
  tab = begin()
  first_hoot = css(`.voice-owl .ribbon[d^="M400,5501 "][d*=" 1800,6000 "]`)
  expect tab.count(css(".ribbon")) == 0
  wait(3s)
  expect tab.count(css(".ribbon")) == 2 and tab.count(first_hoot) == 1
  wait(30s)
  expect tab.count(first_hoot) == 0
}

test "a call drifts left by a twentieth of the picture each second" {
  tab = begin()
  wait(3s)
  picture = tab.bounding_box(css(".picture"))
  for seconds_ago in [1.2, 2.7] {
    hoot = tab.bounding_box(css(".voice-owl .ribbon"))
    from_right = picture.x + picture.width - (hoot.x + hoot.width)

    // The clock starts at the first frame, which may be a tenth of a second after the click.
    expect (20.0 * from_right / picture.width).is_near(seconds_ago, 0.15)
    wait(1500ms)
  }
}
