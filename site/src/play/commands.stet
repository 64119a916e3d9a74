// The keyboard's shortcuts. The keys that move about the floor are in workbench/stage.stet.
import widgets/shortcuts { Command }

pub type Action =
  | belt
  | wrapper
  | unwrapper
  | switch
  | eraser
  | mover
  | run
  | undo
  | redo
  | cancel
  | hint
  | help

pub const all: List<Command<Action>> = [
  Command { id: Action.belt, label: "Belt", keys: "b" },
  Command { id: Action.wrapper, label: "Wrapper, and then its next paper", keys: "w" },
  Command { id: Action.unwrapper, label: "Unwrapper", keys: "u" },
  Command { id: Action.switch, label: "Switch, and then its next paper", keys: "s" },
  Command { id: Action.eraser, label: "Eraser", keys: "e" },
  Command { id: Action.mover, label: "Move", keys: "m" },
  Command { id: Action.run, label: "Run or pause", keys: "r" },
  Command { id: Action.undo, label: "Undo", keys: "mod+z" },
  Command { id: Action.redo, label: "Redo", keys: "mod+shift+z" },
  Command { id: Action.cancel, label: "Call off a drag or a move", keys: "escape" },
  Command { id: Action.hint, label: "Hint", keys: "h" },
  Command { id: Action.help, label: "How to play", keys: "?" },
]
