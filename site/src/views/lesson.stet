// The lesson in one animal's call, which lies in the forest while the player studies that animal.
import ../morning
import ../rules/pitch { band_count }
import ../rules/species { Species }
import ../words
import ./paths { percent_up }

// The animal whose lesson is open.
pub var studied: Species? = none

pub fn toggle(species: Species) {
  @studied = if @studied == species { none } else { species }
}

pub fn close(species: Species) {
  if @studied == species { @studied = none }
}

task close_at_sunrise {
  run while morning.phase == :finished

  @studied = none
}

// Lights up the range of the animal that's being studied, and shows a stroke to follow.
pub view Lesson() {
  species = @studied else return

  <div
    class="lesson voice-{species.name}"
    class.low={species.home < band_count / 2}
    key={species}
    style.bottom="{percent_up(species.lowest_pitch())}%"
    style.top="{100.0 - percent_up(species.highest_pitch())}%"
  >
    <p>
      <strong>
        "{species.title}: {words.how_to_draw(species.shape)} for {words.seconds(species.length)}"
      </strong>
      <small>
        "Its range is {words.range(species)}. It waits up to {words.seconds(species.patience)} for a gap."
      </small>
    </p>
    <svg viewBox="-10 -10 220 120" aria-hidden="true">
      <path class="track" d={paths.sketch(species.shape)}/>
      <path
        class="pace"
        d={paths.sketch(species.shape)}
        pathLength="1"
        style.animation-duration="{2 * species.length}ms"
      />
    </svg>
  </div>
}
