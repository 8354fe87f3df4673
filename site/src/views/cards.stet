// A card for each animal, which says what it's doing and opens its lesson.
import icons { Icon }
import ../morning
import ../rules/animal { Animal }
import ../words
import ./figures { Figure }
import ./lesson
import ./paths

pub view Cards() {
  <div class="cards" role="group" aria-label="Choose an animal to learn its call">
    for animal in morning.chorus.animals key animal.species { <Card animal={animal}/> }
  </div>
}

view Card(animal: Animal) {
  live species = animal.species
  live mood = animal.mood(morning.chorus.now)
  live answers = animal.answer_count()
  live has_answered = @answers > 0
  live patience = 100 * animal.patience_left(morning.chorus.now) / @species.patience

  task close_lesson_as_answer_begins {
    restart on @answers

    if @has_answered { lesson.close(@species) }
  }

  <button
    class="plain animal voice-{@species.name}"
    class.answered={@has_answered}
    aria-label={if @has_answered { "{@species.title}, has answered you" } else { @species.title }}
    aria-pressed={lesson.studied == @species}
    on.click={lesson.toggle(@species)}
  >
    <span class="portrait"><Figure species={@species} mood={@mood}/></span>
    <span class="about">
      <strong>{@species.title}</strong>
      <small>
        <svg class="tune" viewBox="0 0 200 100" preserveAspectRatio="none">
          <path d={paths.sketch(@species.shape)}/>
        </svg>
        {words.mood(@mood)}
      </small>
      <span class="patience" class.waiting={@mood == :waiting} style.width="{@patience}%"></span>
    </span>
    if @has_answered { <span class="seal"><Icon name={icons.check}/></span> }
  </button>
}
