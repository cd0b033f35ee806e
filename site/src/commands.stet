// The keyboard's shortcuts.
import widgets/shortcuts { Command }
import ./nudges { Way }
import ./settings
import ./telescope
import ./touch { Tool }
import ./tuner

pub type Shortcut =
  | shake
  | choose(Tool)
  | names
  | close_up
  | slow
  | start_over
  | undo
  | nudge(Way)
  | stride

const with_any_tool: List<Command<Shortcut>> = [
  Command { id: :shake, label: "Shake the frame", keys: "s" },
  Command { id: :choose(:flick), label: "Taps flick", keys: "f" },
  Command { id: :choose(:cover), label: "Taps cover", keys: "c" },
  Command { id: :choose(:motor), label: "Taps switch motors", keys: "m" },
  Command { id: :choose(:tune), label: "Taps choose what to tune", keys: "t" },
  Command { id: :names, label: "Name the spots", keys: "n" },
  Command { id: :close_up, label: "Close-up", keys: "z" },
  Command { id: :slow, label: "Slow motion", keys: "l" },
  Command { id: :start_over, label: "Start over", keys: "r" },
  Command { id: :undo, label: "Undo", keys: "u" },
  Command { id: :undo, label: "Undo", keys: "mod+z" },
]

// With the other tools, these keys are left to scroll the page.
const with_tune: List<Command<Shortcut>> = [
  Command { id: :nudge(:left), label: "Tune: Left", keys: "left" },
  Command { id: :nudge(:right), label: "Tune: Right", keys: "right" },
  Command { id: :nudge(:up), label: "Tune: Up", keys: "up" },
  Command { id: :nudge(:down), label: "Tune: Down", keys: "down" },
  Command { id: :nudge(:raise), label: "Tune: Raise", keys: "pageup" },
  Command { id: :nudge(:lower), label: "Tune: Lower", keys: "pagedown" },
  Command { id: :stride, label: "Tune: Coarse or Fine", keys: "x" },
]

pub const all = with_any_tool + with_tune

var listener = shortcuts.Listener()

pub fn press(key: KeyEvent) {
  chosen = @listener.press(key, if touch.tool == :tune { all } else { with_any_tool }) else return

  // A key that's held down would make the toggles flicker, so only a nudge repeats.
  if key.repeat and chosen is not :nudge(_) { return }
  match chosen {
    :shake => telescope.shake()
    :choose(tool) => touch.choose(tool)
    :names => settings.toggle_names()
    :close_up => settings.toggle_lens()
    :slow => settings.toggle_slow()
    :start_over => telescope.start_over()
    :undo => telescope.undo()
    :nudge(way) => tuner.nudge(way)
    :stride => tuner.set_stride(if tuner.stride == :coarse { :fine } else { :coarse })
  }
}
