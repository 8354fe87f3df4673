// Steps that the page's tests share.
import test_tabs { BrowserTab, css, open_tab, wait }

pub const stage = css("#stage")

// Opens the page at daybreak, with few frames so that long waits are quick. It's muted, since only
// Chromium has audio.
pub fn begin() -> BrowserTab {
  tab = open_tab("/")
  tab.set_frame_rate(10)
  tab.click("Join muted")
  tab
}

// How far down the stage a pitch is, in pixels.
pub fn height_of(tab: BrowserTab, pitch: Int) -> F64 {
  tab.bounding_box(stage).height * (1.0 - F64(pitch) / 8500.0)
}

pub fn aim_at(tab: BrowserTab, pitch: Int) { tab.point_at(stage, 200.0, height_of(tab, pitch)) }

// Draws a call that spends an equal part of `length` at each pitch.
pub fn draw(tab: BrowserTab, pitches: [Int], length: Duration) {
  for i, pitch in pitches {
    aim_at(tab, pitch)
    if i == 0 { tab.pointer_down() }
    wait(length / pitches.size)
  }

  tab.pointer_up()
}

pub fn is_calling(tab: BrowserTab) -> Bool { tab.count(css(".aim.calling")) == 1 }

// Holds Space for `length`, that many times, and waits out the last interval too.
pub fn call_every(tab: BrowserTab, interval: Duration, times: Int, length: Duration = 2s) {
  for _ in 0..times {
    tab.key_down("space")
    wait(length)
    tab.key_up("space")
    wait(interval - length)
  }
}
