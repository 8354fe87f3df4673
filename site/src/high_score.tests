import test_tabs { BrowserTab, css, open_blank_tab, open_tab, wait }
import ./playing { begin, call_every }

with test_tabs

const best_shown = css(".best")
const score_shown = css(".score")

// In the first morning after the page loads, this scores 2.0 s.
fn play_a_solo(tab: BrowserTab) {
  wait(1100ms)
  call_every(tab, 6s, 5)
  expect tab.texts(css("#score")) == ["Score 2.0 s"]
}

fn listen_until_sunrise(tab: BrowserTab) {
  tab.set_frame_rate(4)
  wait(242s)
  expect tab.is_visible("The sun is up")
}

fn saved(tab: BrowserTab) -> List<(Text, Text?)> {
  tab.stored_keys(:local).map(name => (name, tab.stored(:local, name)))
}

test "a new best is announced at sunrise, replaces nonsense, and is shown after a reload" {
  set_time_limit(120s)
  tab = open_blank_tab()
  tab.store(:local, key, "nonsense")
  tab.visit("/")
  tab.set_frame_rate(10)
  expect tab.count(best_shown) == 0
  tab.click("Join muted")
  play_a_solo(tab)
  expect saved(tab) == [(key, "nonsense")]
  listen_until_sunrise(tab)
  expect tab.texts(score_shown) == ["Your solos scored 2.0 s. That's a new best!"]
  expect saved(tab) == [(key, "2000")]
  tab.reload()
  expect tab.texts(best_shown) == ["Your best is 2.0 s."]
}

test "a tie or a lower score isn't a new best, even if another tab has only just set that" {
  set_time_limit(120s)
  (text, shown) = each(("2000", "2.0 s"), ("30000", "30.0 s"))
  tab = begin()
  play_a_solo(tab)
  tab.store(:local, key, text, is_heard: false)
  listen_until_sunrise(tab)
  expect tab.texts(score_shown) == ["Your solos scored 2.0 s. Your best is {shown}."]
  expect saved(tab) == [(key, text)]
}

test "neither a morning that's started over nor one of only listening leaves a best" {
  set_time_limit(120s)
  tab = begin()
  play_a_solo(tab)
  tab.click("Pause")
  expect tab.texts(score_shown) == ["Your solos scored 2.0 s."]
  tab.click("Start over")
  listen_until_sunrise(tab)
  expect tab.texts(score_shown) == ["Your solos scored 0.0 s."]
  tab.press("escape")
  expect tab.is_visible("Join muted") and tab.count(best_shown) == 0 and saved(tab) == []
}

test "a best that can't be saved lasts for the visit, and is only new once" {
  set_time_limit(120s)
  tab = begin()
  tab.set_storage_full(true)
  play_a_solo(tab)
  listen_until_sunrise(tab)
  expect tab.texts(score_shown) == ["Your solos scored 2.0 s. That's a new best!"]
  tab.press("escape")
  expect tab.texts(best_shown) == ["Your best is 2.0 s."] and saved(tab) == []
  tab.click("Join muted")
  tab.click("Pause")
  expect tab.texts(score_shown) == ["Your solos scored 0.0 s. Your best is 2.0 s."]
}

test "the welcome follows a best that's set in another tab" {
  tab = open_tab("/")
  tab.store(:local, key, "30000")
  expect tab.texts(best_shown) == ["Your best is 30.0 s."]
}
