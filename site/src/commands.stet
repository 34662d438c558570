// The keyboard's shortcuts.
import widgets/shortcuts { Command, Listener }
import ./playback
import ./rules/carving { Tool }
import ./workshop

pub type Action = crank | step(Int) | pick(Tool) | undo | redo | cancel

pub const all: List<Command<Action>> = [
  Command { id: :crank, label: "Turn the crank, or pause", keys: "k" },
  Command { id: :step(-1), label: "Previous frame", keys: "j" },
  Command { id: :step(1), label: "Next frame", keys: "l" },
  Command { id: :pick(:shape), label: "Shape", keys: "1" },
  Command { id: :pick(:pencil), label: "Pencil", keys: "2" },
  Command { id: :pick(:sand), label: "Sand", keys: "3" },
  Command { id: :pick(:move), label: "Move", keys: "4" },
  Command { id: :undo, label: "Undo", keys: "mod+z" },
  Command { id: :redo, label: "Redo", keys: "mod+shift+z" },
  Command { id: :cancel, label: "Abandon a stroke", keys: "escape" },
]

var listener = Listener()

pub fn hear(event: KeyEvent) {
  chosen = @listener.press(event, all) else return
  match chosen {
    :crank => playback.toggle()
    :step(frames) => playback.step(frames)
    :pick(tool) => workshop.choose_tool(tool)
    :undo => workshop.undo_change()
    :redo => workshop.redo_change()
    :cancel => workshop.cancel_stroke()
  }
}
