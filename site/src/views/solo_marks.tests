import test_tabs { css, wait }
import ../playing { begin, call_every }

with test_tabs

// The wren wakes at 19 s, and breaks into the first solo a second later.
test "the picture and the chart mark each solo, and the score adds up those that count" {
  tab = begin()
  wait(1100ms)
  call_every(tab, 6s, 6)
  expect tab.texts(css("#score")) == ["Score 4.0 s"]
  tab.click("Pause")
  for place in [".picture", "figure"] {
    expect tab.count(css("{place} .solo")) == 3
    expect tab.count(css("{place} .solo:not(.counted)[x='19100'][width='900']")) == 1
    expect tab.count(css("{place} .solo.counted[x='25100'][width='2000']")) == 1
    expect tab.count(css("{place} .solo.counted[x='31100'][width='2000']")) == 1
  }

  tab.click("Resume")
  wait(5s)
  expect tab.count(css(".picture .solo")) == 2
}

test "starting over forgets the beat, the solos and the score" {
  tab = begin()
  wait(1100ms)
  call_every(tab, 6s, 5)
  expect tab.texts(css("#score, #beat")) == ["Score 2.0 s", "Beat 6.0 s"]
  tab.click("Pause")
  tab.click("Start over")
  expect tab.texts(css("#score, #beat")) == ["Score 0.0 s", "No beat"]
  expect tab.count(css(".solo, .cue")) == 0
}
