// A Gap in the Dawn: a forest chorus that rearranges itself around the player.
import widgets/tooltips
import ./commands
import ./controls
import ./morning
import ./rules/animal { Animal }
import ./rules/answer { Answer }
import ./rules/chorus { Chorus }
import ./sound/tones
import ./views/caption { Caption }
import ./views/cards { Cards }
import ./views/help { Help }
import ./views/notices { Notices }
import ./views/paths
import ./views/report
import ./views/scenery { Scenery }
import ./views/stage { Stage }
import ./views/top_bar { TopBar }
import ./views/welcome { Welcome }

// An animal acts only in its turn, where the chorus's claims judge what it does.
claim never uses Animal.act except [Chorus.step_animals]

// Only the sound and the picture ask what an answer sings. So how wide that is can't change when
// any animal calls, the band that it chooses, or the score.
claim never uses Answer.pitch_of except [
  tones.tones_of,
  paths.call_ribbon,
  paths.link,
  paths.moves_between,
]

view Page() {
  live is_welcoming = morning.phase == :welcome

  <main class="forest dark" on.keydown={commands.press(event)}>
    <Scenery daylight={morning.daylight}/>
    // A click with any button hands the keys back. `click` hears only the main one, `auxclick`
    // hears the others, and a right click that opens a menu may bring only `contextmenu`.
    <div
      class="game"
      role="presentation"
      inert={@is_welcoming}
      on.click={controls.give_keys_to_forest()}
      on.auxclick={controls.give_keys_to_forest()}
      on.contextmenu={controls.give_keys_to_forest()}
    >
      <div class.unseen={@is_welcoming}><TopBar/></div>
      <Stage/>
      <div class.unseen={@is_welcoming}><Caption/><Cards/></div>
      // The notices are in here so that a click on one is heard too.
      <Notices/>
    </div>
    match morning.phase {
      :welcome => <Welcome/>
      :playing => {}
      :paused => <report.Paused/>
      :reading_help => <Help/>
      :finished => <report.Sunrise/>
    }
    <tooltips.Tooltips popup_class="tip"/>
  </main>
}
