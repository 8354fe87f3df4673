// The field guide: a card for each animal, a lesson in its call, and a word on the player's
// attempts.
import icons { Icon }
import ../morning
import ../rules/animal { Animal }
import ../rules/pitch { band_count }
import ../rules/species { Species }
import ../words
import ./figures { Figure }
import ./paths { percent_up }

var studied: Species? = none

fn toggle_study(species: Species) {
  @studied = if @studied == species { none } else { species }
}

task close_lesson_at_sunrise {
  run while morning.phase == :finished

  @studied = none
}

pub view Caption() {
  <div class="room" data-call={words.longest_about_call} data-timing={words.longest_about_timing}>
    <p class="caption" role="status">
      <span>
        {
          words.latest_call(morning.chorus, @studied)
            else "Press and hold in the forest. Move up to whistle and down to roar, or pick an animal to learn its call."
        }
      </span>
      if words.timing(morning.chorus) is some(news) { <span class="timing">" {news}"</span> }
    </p>
  </div>
}

pub view Cards() {
  <div class="cards" role="group" aria-label="Choose an animal to learn its call">
    for animal in morning.chorus.animals key animal.species { <Card animal={animal}/> }
  </div>
}

view Card(animal: Animal) {
  live species = animal.species
  live mood = animal.mood(morning.chorus.now)
  live answers = animal.answer_count()
  live has_answered = @answers > 0
  live patience = 100 * animal.patience_left(morning.chorus.now) / @species.patience

  task close_lesson_as_answer_begins {
    restart on @answers

    if @has_answered and @studied == @species { @studied = none }
  }

  <button
    class="plain animal voice-{@species.name}"
    class.answered={@has_answered}
    aria-label={if @has_answered { "{@species.title}, has answered you" } else { @species.title }}
    aria-pressed={@studied == @species}
    on.click={toggle_study(@species)}
  >
    <span class="portrait"><Figure species={@species} mood={@mood}/></span>
    <span class="about">
      <strong>{@species.title}</strong>
      <small>
        <svg class="tune" viewBox="0 0 200 100" preserveAspectRatio="none">
          <path d={paths.sketch(@species.shape)}/>
        </svg>
        {words.mood(@mood)}
      </small>
      <span class="patience" class.waiting={@mood == :waiting} style.width="{@patience}%"></span>
    </span>
    if @has_answered { <span class="seal"><Icon name={icons.check}/></span> }
  </button>
}

// Lights up the range of the animal that's being studied, and shows a stroke to follow.
pub view Lesson() {
  species = @studied else return

  <div
    class="lesson voice-{species.name}"
    class.low={species.home < band_count / 2}
    key={species}
    style.bottom="{percent_up(species.lowest_pitch())}%"
    style.top="{100.0 - percent_up(species.highest_pitch())}%"
  >
    <p>
      <strong>
        "{species.title}: {words.how_to_draw(species.shape)} for {words.seconds(species.length)}"
      </strong>
      <small>
        "Its range is {words.range(species)}. It waits up to {words.seconds(species.patience)} for a gap."
      </small>
    </p>
    <svg viewBox="-10 -10 220 120" aria-hidden="true">
      <path class="track" d={paths.sketch(species.shape)}/>
      <path
        class="pace"
        d={paths.sketch(species.shape)}
        pathLength="1"
        style.animation-duration="{2 * species.length}ms"
      />
    </svg>
  </div>
}
