// Counts down to the player's next call, while they have a beat.
import ../morning
import ../rules/beat { leeway }
import ./picture { span }

fn percent_across(milliseconds: F64) -> F64 { (100.0 * milliseconds / F64(span)).round_to(3) }

// A gold bar comes in from the future at the picture's own pace. It's as wide as the leeway, so a
// call is on the beat for as long as the bar touches the present.
pub view Cue() {
  kept = morning.chorus.rhythm.beat else return

  <div class="cue" class.due={kept.is_due(morning.chorus.now)} aria-hidden="true">
    <div class="approach" style.translate="{percent_across(F64(kept.expected_at) - morning.time)}%">
      <div class="bar" style.width="{percent_across(F64(2 * leeway))}%"></div>
    </div>
    <b class="count">
      if kept.is_due(morning.chorus.now) {
        "Now"
      } else {
        {(F64(kept.expected_at - morning.chorus.now) / 1000.0).to_fixed(1)}
      }
    </b>
  </div>
}
