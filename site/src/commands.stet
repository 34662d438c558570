// What the keys do.
import widgets/shortcuts { Command, Listener }
import ./edits
import ./entries { Field }
import ./playback
import ./pointer
import ./rules/carving { Tool }
import ./selection
import ./workshop

pub type Action = crank | step(Int) | pick(Tool) | undo | redo | cancel

pub const all: List<Command<Action>> = [
  Command { id: :crank, label: "Turn the crank, or pause", keys: "k" },
  Command { id: :step(-1), label: "Previous frame", keys: "j" },
  Command { id: :step(1), label: "Next frame", keys: "l" },
  Command { id: :pick(:shape), label: "Shape", keys: "1" },
  Command { id: :pick(:pencil), label: "Pencil", keys: "2" },
  Command { id: :pick(:sand), label: "Sand", keys: "3" },
  Command { id: :pick(:move), label: "Move", keys: "4" },
  Command { id: :undo, label: "Undo", keys: "mod+z" },
  Command { id: :redo, label: "Redo", keys: "mod+shift+z" },
  Command { id: :cancel, label: "Abandon a stroke", keys: "escape" },
]

var listener = Listener()

pub fn hear(event: KeyEvent) {
  if @listener.press(event, all) is some(chosen) { run(chosen) }
}

// The listener would leave a field's keys for Undo and Redo to the browser. They're the page's here
// too, except that they only drop an entry that's half typed.
pub fn hear_in(field: Field, event: KeyEvent) {
  undo_and_redo = all.filter(it => it.id is :undo | :redo)
  chosen = @listener.press(KeyEvent { ..event, in_text_field: false }, undo_and_redo) else return
  was_half_typed = entries.drop_in(field)
  if not was_half_typed { run(chosen) }
}

// Right and up are 1, and left and down are -1.
pub type Arrow = sideways(Int) | upward(Int)

// The arrows work while the cam has the focus. Up and down are a millimeter for a cutter, and a
// degree for Move.
pub fn hear_arrow(arrow: Arrow) {
  match (selection.tool.cutter, arrow) {
    (some(_), :sideways(step)) => playback.step_chisel(step)
    (some(cutter), :upward(step)) => edits.carve_at_chisel(cutter, step)
    (none, :sideways(step)) => selection.choose_neighbor(step)
    (none, :upward(step)) => edits.move_lobe(:body, step)
  }
}

fn run(chosen: Action) {
  match chosen {
    :crank => playback.toggle()
    :step(frames) => playback.step(frames)
    :pick(tool) => selection.choose_tool(tool)
    :undo => workshop.undo_or_redo(:undo)
    :redo => workshop.undo_or_redo(:redo)
    :cancel => pointer.cancel()
  }
}
