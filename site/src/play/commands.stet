// The keyboard's shortcuts. The keys that move about the floor are in stage.stet.
import widgets/shortcuts { Command }

pub type Action =
  | belt
  | wrapper
  | unwrapper
  | switch
  | eraser
  | mover
  | run
  | undo
  | redo
  | cancel
  | hint
  | help

pub const all: List<Command<Action>> = [
  Command { id: Action.belt, label: "Belt", keys: "b" },
  Command { id: Action.wrapper, label: "Wrapper, and then its next paper", keys: "w" },
  Command { id: Action.unwrapper, label: "Unwrapper", keys: "u" },
  Command { id: Action.switch, label: "Switch, and then its next paper", keys: "s" },
  Command { id: Action.eraser, label: "Eraser", keys: "e" },
  Command { id: Action.mover, label: "Move", keys: "m" },
  Command { id: Action.run, label: "Run or pause", keys: "r" },
  Command { id: Action.undo, label: "Undo", keys: "mod+z" },
  Command { id: Action.redo, label: "Redo", keys: "mod+shift+z" },
  Command { id: Action.cancel, label: "Call off a drag or a move", keys: "escape" },
  Command { id: Action.hint, label: "Hint", keys: "h" },
  Command { id: Action.help, label: "How to play", keys: "?" },
]

// The tool after the one in hand, or the first if that isn't among them. A floor with no stock has
// no wrappers to pick.
pub fn next_tool<T: Equal + Copy>(tools: [T], in_hand: T) -> T {
  index = tools.find(in_hand) else return (tools.first() else in_hand)
  tools[(index + 1) % tools.size]
}
