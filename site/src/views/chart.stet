// The whole morning in one picture, where the chorus's slower shifts can be seen.
import ../rules/chorus { Chorus }
import ../rules/pitch { pitch_count }
import ../words
import ./paths
import ./solo_marks { SoloMarks }

pub view Chart(chorus: Chorus) {
  <figure>
    <svg
      viewBox="0 0 {max(chorus.now, 1)} {pitch_count}"
      preserveAspectRatio="none"
      role="img"
      aria-label="The pitch of every call since daybreak"
    >
      <SoloMarks solos={chorus.solos.all}/>
      for animal in chorus.animals key animal.species {
        <g class="voice-{animal.species.name}">
          <path class="course" d={paths.course(animal.calls)}/>
          <path
            class="answers"
            d={paths.dashes(animal.calls.filter(call => call.answer is not none))}
          />
          <path class="dashes" d={paths.dashes(animal.calls)}/>
        </g>
      }
      <path class="strokes voice-player" d={chorus.player_calls.map(paths.stroke).join("")}/>
    </svg>
    <figcaption>
      <span>"0:00"</span>
      <span>
        "Your calls are white, your solos are shafts of light, and answers are ringed in gold."
      </span>
      <span>{words.clock(chorus.now)}</span>
    </figcaption>
  </figure>
}
