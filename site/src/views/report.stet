// The dialogs for a pause and for the end of the morning.
import widgets/dialog
import ../morning

pub view Paused() {
  <dialog.Dialog class="report" aria-label="Paused" on.close={morning.resume()}>
    <h2>"The morning so far"</h2>
    <footer>
      <button on.click={morning.begin()}>"Start over"</button>
      <button class="primary" autofocus on.click={morning.resume()}>"Resume"</button>
    </footer>
  </dialog.Dialog>
}

// The player may still be tapping or pressing Space as this opens, and neither should dismiss it.
pub view Sunrise() {
  <dialog.AlertDialog class="report" aria-label="Sunrise" on.close={morning.show_welcome()}>
    <h2 tabindex="-1" autofocus>"The sun is up"</h2>
    <footer><button class="primary" on.click={morning.begin()}>"Another dawn"</button></footer>
  </dialog.AlertDialog>
}
