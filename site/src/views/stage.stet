// The place where the player calls, and where the chorus is drawn.
import ../controls
import ../rules/pitch { bottom_of, top_of }
import ../rules/register { Register, register_of }
import ../words
import ./cue { Cue }
import ./lesson { Lesson }
import ./paths { percent_up }
import ./picture { Picture }
import ./vines { Vines }

pub view Stage() {
  <div
    id="stage"
    class="stage"
    role="application"
    tabindex="0"
    aria-label="The forest. Hold Space to call, and change pitch with the Up and Down arrows."
    on.pointerdown={controls.press_pointer(event)}
    on.pointermove={controls.move_pointer(event)}
    on.pointerup={controls.lift_pointer(event)}
    on.pointercancel={controls.lift_pointer(event)}
    on.contextmenu={event.prevent_default()}
    on.keydown={controls.press_key(event)}
    on.keyup={controls.lift_key(event)}
    on.blur={controls.let_go()}
  >
    <div class="past">
      // The lesson comes first, so that the calls are drawn over all of it but its words.
      <Lesson/>
      <Picture/>
      <Registers/>
      <Cue/>
      <Aim/>
    </div>
    <Vines/>
    <Trail/>
  </div>
}

view Registers() {
  for register in Register.all {
    <span
      class="register"
      style.bottom="{percent_up(bottom_of(register.lowest))}%"
      style.top="{100.0 - percent_up(top_of(register.highest))}%"
    >
      {register.name}
    </span>
  }
}

// A line from the pointer to the present, where the player's voice enters the picture.
view Aim() {
  <div class="aim" class.calling={controls.is_calling} style.bottom="{percent_up(controls.aim)}%">
    <span>"{register_of(controls.aim).name} · {words.frequency(controls.aim)}"</span>
  </div>
}

// The stroke as the hand draws it, which fades once the call is over.
view Trail() {
  <svg
    class="trail"
    class.calling={controls.is_calling}
    viewBox="0 0 100 100"
    preserveAspectRatio="none"
    aria-hidden="true"
  >
    <polyline points={controls.trail.map(((x, y)) => "{x.round_to(2)},{y.round_to(2)}").join(" ")}/>
  </svg>
}
