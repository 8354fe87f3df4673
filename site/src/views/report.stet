// The dialogs for a pause and for the end of the morning, which show how the chorus has fared.
import extra/data_table { column }
import widgets/dialog
import ../commands
import ../high_score
import ../morning
import ../rules/tally { Tally }
import ../summary { sum_up }
import ../words
import ./chart { Chart }
import ./figures { Figure }

pub view Paused() {
  <dialog.Dialog
    class="report"
    aria-label="Paused"
    on.close={morning.resume()}
    on.keydown={commands.press_while_paused(event)}
  >
    <h2 tabindex="-1" autofocus>"The morning so far"</h2>
    <Report/>
    <footer>
      <button on.click={morning.begin()}>"Start over"</button>
      <button class="primary" on.click={morning.resume()}>"Resume"</button>
    </footer>
  </dialog.Dialog>
}

// The player may still be tapping or pressing Space as this opens, and neither should dismiss it.
pub view Sunrise() {
  var has_been_seen = false

  task wait_to_be_seen {
    await sleep(1s)
    @has_been_seen = true
  }

  <dialog.AlertDialog class="report" aria-label="Sunrise" on.close={morning.show_welcome()}>
    <h2 tabindex="-1" autofocus>"The sun is up"</h2>
    <Report/>
    <footer>
      <button class="primary" disabled={not @has_been_seen} on.click={morning.begin()}>
        "Another dawn"
      </button>
    </footer>
  </dialog.AlertDialog>
}

view Report() {
  <p class="summary">{sum_up(morning.chorus)}</p>
  <p class="score">
    "Your solos scored "<b>{words.seconds(morning.chorus.solos.score())}</b>"."
    if morning.phase == :finished and high_score.best.is_new {
      <b>" That's a new best!"</b>
    } else if high_score.best.score is some(score) {
      " {words.best(score)}"
    }
  </p>
  <div class="findings">
    <Chart chorus={morning.chorus}/>
    <Tallies/>
  </div>
}

view Tallies() {
  live columns = [
    column("species", "Animal", sortable: false),
    column("calls", "Calls", numeric: true),
    column("moves", "Moves", numeric: true),
    column("drownings", "Cut off", numeric: true),
    column("waited", "Waited", numeric: true),
    column("answers", "Answers", numeric: true),
  ]

  // The highest voice comes first, as it does in the chart.
  live tallies =
    morning.chorus.animals.map(animal => Tally(animal.species, animal.calls)).reversed()
  live table = data_table.table(@tallies, tally => tally.species.name, @columns)

  <data_table.Table table={@table} label="Each animal's morning" class="tallies" cards={false}>
    view cell(tally, field) {
      match field {
        "species" => <span class="who">
          <span><Figure species={tally.species}/></span>
          <span class="name">{tally.species.title}</span>
        </span>
        "waited" => "{words.seconds(tally.waited)}"
        else => "{@table.cell_text(tally, field)}"
      }
    }
  </data_table.Table>
}
