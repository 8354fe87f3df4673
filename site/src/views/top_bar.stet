// The title, the player's progress and the page's few buttons.
import icons { Icon }
import widgets/toasts
import ../morning
import ../rules/species { Species }
import ../rules/timing { sunrise }
import ../sound/speaker
import ../summary { everyone_answered }
import ../words

live answered = morning.chorus.answering_count()

task celebrate {
  run while @answered == Species.all.size

  toasts.show(everyone_answered, kind: :success)
}

pub view TopBar() {
  live mute_label = if speaker.is_muted { "Unmute" } else { "Mute" }

  <header>
    <h1>"A Gap in the Dawn"</h1>
    <p id="score">"Score "<b>{words.seconds(morning.chorus.solos.score())}</b></p>
    <p id="beat">
      if morning.chorus.rhythm.beat is some(beat) {
        "Beat "<b>{words.seconds(beat.interval)}</b>
      } else {
        "No beat"
      }
    </p>
    <p id="answered">
      <b>"{@answered} of {Species.all.size}"</b>" answered"
    </p>
    <p role="timer">"Sunrise in "<b>{words.clock(sunrise - morning.chorus.now)}</b></p>
    <div>
      <Tool label="Pause" keys="P" on.click={morning.pause()}><Icon name={icons.pause}/></Tool>
      <Tool label={@mute_label} keys="M" on.click={speaker.toggle_mute()}>
        <Icon name={if speaker.is_muted { icons.volume_x } else { icons.volume_2 }}/>
      </Tool>
      <Tool label="How to play" keys="?" on.click={morning.show_help()}>
        <Icon name={icons.circle_question_mark}/>
      </Tool>
    </div>
  </header>
}

view Tool(label: Str, keys: Str, children: view(), ...button) {
  <button class="ghost icon" aria-label={label} data-tip={label} data-tip-keys={keys} ...>
    children()
  </button>
}
