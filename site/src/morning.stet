// The morning that's being played, and the clock that moves it on.
import ./high_score
import ./rules/chorus { Chorus }
import ./rules/pitch { Pitch }
import ./rules/timing { sunrise }

// A gap between frames that's longer than this is a stall, and the forest doesn't race to catch up.
const longest_frame = 250.0

// Behind the welcome, a silent chorus is already this far along, so every animal is awake.
const preview_start = 52_000
const preview_daylight = 0.7

pub type Phase = welcome | playing | paused | reading_help | finished

pub var phase = Phase.welcome
pub var chorus = chorus_at(preview_start)

// The chorus moves in whole steps. This is the time between them too, so the picture scrolls
// smoothly.
pub var time = F64(preview_start)

// This runs from 0 to 1. It's rounded so that the scenery needn't be drawn again in every frame.
pub live daylight = if @phase == :welcome {
  preview_daylight
} else {
  (200.0 * F64(@chorus.now) / F64(sunrise)).round() / 200.0
}

fn chorus_at(start: Int) -> Chorus {
  var fresh = Chorus(Random.below(1_000_000))
  fresh.advance_to(start)
  fresh
}

pub fn begin() {
  @chorus = chorus_at(0)
  @time = 0.0
  @phase = :playing
}

pub fn show_welcome() {
  @chorus = chorus_at(preview_start)
  @time = F64(preview_start)
  @phase = :welcome
}

pub fn pause() { interrupt(:paused) }

pub fn show_help() { interrupt(:reading_help) }

fn interrupt(interruption: Phase) {
  if @phase != :playing { return }
  @chorus.end_call()
  @phase = interruption
}

pub fn resume() {
  if @phase is :paused | :reading_help { @phase = :playing }
}

pub fn start_call(pitch: Pitch) {
  if @phase == :playing { @chorus.start_call(pitch) }
}

pub fn bend_call(pitch: Pitch) { @chorus.bend_call(pitch) }

pub fn end_call() { @chorus.end_call() }

task keep_time {
  run while @phase is :welcome | :playing

  var last_frame = await Window.next_frame()
  loop {
    frame = await Window.next_frame()
    advance(min(frame - last_frame, longest_frame))
    last_frame = frame
  }
}

fn advance(milliseconds: F64) {
  @time += milliseconds
  @chorus.advance_to(@time.round().to_int_clamped())
  if not @chorus.is_over() { return }
  if @phase == :welcome { return show_welcome() }
  high_score.record(@chorus.solos.score())
  @phase = :finished
}

task pause_when_hidden {
  loop {
    await Window.wait_for(["visibilitychange"])
    if not Window.is_visible() { pause() }
  }
}
