// Turns the pointer and the keyboard into the player's calls.
import ./morning
import ./rules/pitch { Pitch, nearest_pitch, pitch_count }

// How many cents a held arrow key moves the pitch in a millisecond.
const glide_speed = 1.5

type Holder = pointer(id: Int) | space_bar

// The pitch at which the player is calling, or would call.
pub var aim: Pitch = pitch_count / 2

// Only what started a call can bend or end it, so a second finger can't interfere.
var holder = Holder.space_bar
var arrows_held = Set<Text>()

// Where the pointer went during the latest call, in percent across and down the stage.
pub var trail: List<(F64, F64)> = []

pub live is_calling = morning.chorus.voice is not none

fn may_steer(steerer: Holder) -> Bool { not @is_calling or @holder == steerer }

fn steer(steerer: Holder, pitch: Pitch) {
  if not may_steer(steerer) { return }
  @aim = pitch
  morning.bend_call(pitch)
}

fn start(starter: Holder) {
  if @is_calling { return }
  @holder = starter
  @trail.clear()
  morning.start_call(@aim)
}

fn release(releaser: Holder) {
  if @holder == releaser { morning.end_call() }
}

pub fn move_pointer(event: PointerEvent) {
  steer(:pointer(event.id), nearest_pitch((1.0 - event.y / event.height) * F64(pitch_count)))
  extend_trail(event)
}

fn extend_trail(event: PointerEvent) {
  if not @is_calling or @holder != :pointer(event.id) { return }
  @trail.push((100.0 * event.x / event.width, 100.0 * event.y / event.height))
}

pub fn press_pointer(event: PointerEvent) {
  if event.button != 0 { return }
  move_pointer(event)
  start(:pointer(event.id))
  extend_trail(event)
}

pub fn lift_pointer(event: PointerEvent) { release(:pointer(event.id)) }

pub fn press_key(event: KeyEvent) {
  if event.ctrl or event.alt or event.meta { return }
  match event.key {
    "ArrowUp" | "ArrowDown" => @arrows_held.add(event.key)
    " " => if not event.repeat { start(:space_bar) }
    else => return
  }

  event.prevent_default()
}

pub fn lift_key(event: KeyEvent) {
  @arrows_held.swap_remove(event.key)
  if event.key == " " { release(:space_bar) }
}

// Nothing reports a key that's lifted once the focus has gone elsewhere, so this lets go of them
// all.
pub fn let_go() {
  @arrows_held = Set<Text>()
  morning.end_call()
}

task glide {
  run while @arrows_held.size == 1

  var last_frame = await Window.next_frame()
  loop {
    frame = await Window.next_frame()
    direction = if @arrows_held.has("ArrowUp") { 1.0 } else { -1.0 }
    steer(:space_bar, nearest_pitch(F64(@aim) + direction * glide_speed * (frame - last_frame)))
    last_frame = frame
  }
}

// During play, Space should make a call, and not press the last button again.
pub fn give_keys_to_forest() {
  if morning.phase == :playing { Window.focus("stage") }
}

task focus_when_play_resumes {
  run while morning.phase == :playing

  await next_draw()
  give_keys_to_forest()
}
