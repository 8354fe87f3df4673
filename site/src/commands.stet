// The keyboard's shortcuts.
import widgets/shortcuts { Command, Listener }
import ./morning
import ./sound/speaker

pub type Action = pause | toggle_mute | show_help

pub const all: List<Command<Action>> = [
  Command { id: Action.pause, label: "Pause, and see the morning so far", keys: "p" },
  Command { id: Action.toggle_mute, label: "Mute or unmute", keys: "m" },
  Command { id: Action.show_help, label: "Show this help", keys: "?" },
]

var listener = Listener()

pub fn press(event: KeyEvent) {
  if event.repeat { return }
  if @listener.press(event, all) is some(chosen) { run(chosen) }
}

fn run(chosen: Action) {
  match chosen {
    :pause => morning.pause()
    :toggle_mute => speaker.toggle_mute()
    :show_help => morning.show_help()
  }
}
