// The morning that's being played, and the clock that moves it on.
import ./rules/chorus { Chorus }
import ./rules/pitch { Pitch }
import ./rules/timing { sunrise }

// A gap between frames that's longer than this is a stall, and the forest doesn't race to catch up.
const longest_frame = 250.0

pub var chorus = Chorus(Random.below(1_000_000))

// The chorus moves in whole steps. This is the time between them too, so the picture scrolls
// smoothly.
pub var time = 0.0

// This runs from 0 to 1. It's rounded so that the scenery needn't be drawn again in every frame.
pub live daylight = (200.0 * F64(@chorus.now) / F64(sunrise)).round() / 200.0

task keep_time {
  var last_frame = await Window.next_frame()
  loop {
    frame = await Window.next_frame()
    @time += min(frame - last_frame, longest_frame)
    last_frame = frame
    @chorus.advance_to(@time.round().to_int_clamped())
  }
}

pub fn start_call(pitch: Pitch) { @chorus.start_call(pitch) }

pub fn bend_call(pitch: Pitch) { @chorus.bend_call(pitch) }

pub fn end_call() { @chorus.end_call() }
