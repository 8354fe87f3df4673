// The keyboard's shortcuts.
import widgets/shortcuts { Command, Listener }
import ./morning
import ./sound/speaker

pub type Action = pause | toggle_mute | show_help

pub const all: List<Command<Action>> = [
  Command { id: Action.pause, label: "Pause and see the morning so far, or resume", keys: "p" },
  Command { id: Action.toggle_mute, label: "Mute or unmute", keys: "m" },
  Command { id: Action.show_help, label: "Show this help", keys: "?" },
]

var listener = Listener()

pub fn press(event: KeyEvent) {
  if action_of(event) is some(chosen) { run(chosen) }
}

// A key that's pressed in a dialog never reaches the page, so the pause's dialog listens for P.
pub fn press_while_paused(event: KeyEvent) {
  if action_of(event) == :pause { morning.resume() }
}

fn action_of(event: KeyEvent) -> Action? {
  if event.repeat { none } else { @listener.press(event, all) }
}

fn run(chosen: Action) {
  match chosen {
    :pause => morning.pause()
    :toggle_mute => speaker.toggle_mute()
    :show_help => morning.show_help()
  }
}
