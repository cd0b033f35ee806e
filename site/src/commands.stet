// The keyboard's shortcuts.
import widgets/shortcuts { Command }
import ./settings
import ./telescope
import ./touch { Tool }

pub type Action = shake | choose(Tool) | names | close_up | slow | start_over

pub const all: List<Command<Action>> = [
  Command { id: :shake, label: "Shake the frame", keys: "s" },
  Command { id: :choose(:flick), label: "Taps flick", keys: "f" },
  Command { id: :choose(:cover), label: "Taps cover", keys: "c" },
  Command { id: :choose(:motor), label: "Taps switch motors", keys: "m" },
  Command { id: :choose(:tune), label: "Taps choose what to tune", keys: "t" },
  Command { id: :names, label: "Name the spots", keys: "n" },
  Command { id: :close_up, label: "Close-up", keys: "z" },
  Command { id: :slow, label: "Slow motion", keys: "l" },
  Command { id: :start_over, label: "Start over", keys: "r" },
]

var listener = shortcuts.Listener()

// A key that's held down would make the toggles flicker, so it only counts once.
pub fn press(key: KeyEvent) {
  if key.repeat { return }
  chosen = @listener.press(key, all) else return
  match chosen {
    :shake => telescope.shake()
    :choose(tool) => touch.choose(tool)
    :names => settings.toggle_names()
    :close_up => settings.toggle_lens()
    :slow => settings.toggle_slow()
    :start_over => telescope.start_over()
  }
}
