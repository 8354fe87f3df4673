import test_tabs { css, wait }
import ../playing { begin, draw, height_of, stage }

with test_tabs

test "the owl's first call is drawn where and when it sounded, and scrolls out of the picture" {
  tab = begin()
  first_hoot = css(`.voice-owl .ribbon[d^="M400,5501 "][d*=" 1800,6000 "]`)
  expect tab.count(css(".ribbon")) == 0
  wait(3s)
  expect tab.count(css(".ribbon")) == 2 and tab.count(first_hoot) == 1
  wait(30s)
  expect tab.count(first_hoot) == 0
}

test "a call drifts left by a twentieth of the picture each second" {
  tab = begin()
  wait(3s)
  picture = tab.bounding_box(css(".picture"))
  for seconds_ago in [1.2, 2.7] {
    hoot = tab.bounding_box(css(".voice-owl .ribbon"))
    from_right = picture.x + picture.width - (hoot.x + hoot.width)

    // The clock starts at the first frame, which may be a tenth of a second after the click.
    expect (20.0 * from_right / picture.width).is_near(seconds_ago, 0.15)
    wait(1500ms)
  }
}

test "the player's call is drawn while it's being made, and stays until its end has scrolled away" {
  tab = begin()
  ribbon = css(".voice-player .ribbon")
  tab.key_down("space")
  wait(3s)
  expect tab.count(ribbon) == 1
  tab.key_up("space")
  wait(19s)
  expect tab.count(ribbon) == 1
  wait(2s)
  expect tab.count(ribbon) == 0
}

// A call in the middle band would look the same in a picture that was upside down.
test "a roar's aim and haze are low in the picture" {
  tab = begin()
  draw(tab, [1750], 200ms)
  (top, aim) = (tab.bounding_box(stage).y, tab.bounding_box(css(".aim")))
  expect (aim.y + aim.height - top).is_near(height_of(tab, 1750), 1.0)
  expect (tab.bounding_boxes(css(".habit"))[1].y - top).is_near(height_of(tab, 2000), 1.0)
}

test "an answer is linked to the call that it answers, and the animal's move is drawn" {
  tab = begin()
  draw(tab, [8000], 2600ms)
  expect tab.attribute(css(".voice-toad .moves"), "d") == ""
  draw(tab, [1700], 900ms)
  draw(tab, [6000], 100ms)
  wait(600ms)

  // The toad has left band 3, at 6750, for band 1, at 7750. The imitation was at 6800.
  expect heights_in(tab.attribute(css(".answer-link"), "d")) == [6800, 6800, 7750, 7750]
  expect heights_in(tab.attribute(css(".voice-toad .moves"), "d")) == [6750, 6750, 7750, 7750]
}

// The slide is from 196 to 117 Hz, and the answer's from 466 to 277, round the middle of band 6.
test "a wide answer is drawn at its full size, and as a level dash in the chart" {
  tab = begin()
  wait(2s)
  draw(tab, [2200, 1900, 1600, 1307], 1400ms)
  wait(2s)
  outline = heights_in(tab.attribute(css(".voice-owl .answer .ribbon"), "d"))
  expect (outline[0], outline[outline.size / 2]) == (8500 - 3696, 8500 - 2803)
  expect heights_in(tab.attribute(css(".answer-link"), "d")).last() == 8500 - 3696
  tab.click("Pause")
  expect heights_in(tab.attribute(css(".voice-owl .answers"), "d")) == [8500 - 3250]
}

fn heights_in(path: Text?) -> List<Int> {
  points = path else return []
  points.words().list().filter_map(point => point.cut(',').1?.to_int())
}
