import test_tabs { BrowserTab, css, wait }
import ../playing { aim_at, begin, stage }

with test_tabs

// Which of the 17 bands the middle of an animal is drawn in.
fn band_shown(tab: BrowserTab, species: Species) -> Int {
  (whole, climber) =
    (tab.bounding_box(stage), tab.bounding_box(css(".climber.voice-{species.name}")))
  down = (climber.y + climber.height / 2.0 - whole.y) / whole.height
  (17.0 * (1.0 - down)).floor().to_int_clamped()
}

test "the animals start at home, and one that's drowned out is seen to move aside" {
  tab = begin()
  tab.set_reduced_motion(true)
  expect Species.all.map(species => band_shown(tab, species)) == [1, 3, 5, 7, 9, 11, 13, 15]
  expect tab.count(css(".leaf.voice-owl")) == 5

  wait(700ms)
  expect tab.count(css(".climber.sounding")) == 1
  aim_at(tab, 2750)
  tab.pointer_down()
  wait(500ms)
  expect tab.texts(css(".voice-owl .remark")) == ["drowned out"]
  expect band_shown(tab, :owl) == 3
  wait(1s)
  expect tab.texts(css(".voice-owl .remark")) == ["waiting"]
}
