// A Gap in the Dawn: a forest chorus that rearranges itself around the player.
import widgets/toasts
import ./morning
import ./sound/speaker
import ./views/guide
import ./views/scenery { Scenery }
import ./views/stage { Stage }

view Page() {
  <main class="forest dark" on.pointerup={speaker.allow()} on.keydown={speaker.allow()}>
    <Scenery daylight={morning.daylight}/>
    <header>
      <h1>"A Gap in the Dawn"</h1>
      <button on.click={speaker.toggle_mute()}>
        if speaker.is_muted { "Unmute" } else { "Mute" }
      </button>
    </header>
    <Stage/>
    <guide.Caption/>
    <guide.Cards/>
    <toasts.ToastList/>
  </main>
}
