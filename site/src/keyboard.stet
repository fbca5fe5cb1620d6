// The keys that play the game. The help sheet is drawn from the same list.
import widgets/shortcuts { Command }
import ./game { game }
import ./rules/charge { Material }
import ./rules/grid { Heading }

pub type Order = go(Heading) | choose(Material) | pencil | ink_in | lift | hint | undo | redo

pub const commands: List<Command<Order>> = [
  Command { id: :choose(:carpet), label: "Lay or mark carpet", keys: "c" },
  Command { id: :choose(:wood), label: "Lay or mark wood", keys: "w" },
  Command { id: :choose(:metal), label: "Lay or mark metal", keys: "m" },
  Command { id: :pencil, label: "Turn Pencil on or off", keys: "p" },
  Command { id: :ink_in, label: "Ink in what your marks have settled", keys: "i" },
  Command { id: :lift, label: "Lift the tile", keys: "backspace" },
  Command { id: :hint, label: "Ask for a hint", keys: "h" },
  Command { id: :go(:west), label: "Move left", keys: "left" },
  Command { id: :go(:east), label: "Move right", keys: "right" },
  Command { id: :go(:north), label: "Move up", keys: "up" },
  Command { id: :go(:south), label: "Move down", keys: "down" },
  Command { id: :undo, label: "Undo", keys: "mod+z" },
  Command { id: :redo, label: "Redo", keys: "mod+shift+z" },
]

pub fn carry_out(order: Order, play: game) {
  match order {
    :go(heading) => {
      play.selection.step(heading)
      Window.focus("tile-{play.selection.tile}")
    }
    :choose(material) => play.choose(material)
    :pencil => play.pencil.toggle()
    :ink_in => play.pencil.ink_in()
    :lift => play.lift()
    :hint => play.ask_for_hint()
    :undo => play.moves.undo()
    :redo => play.moves.redo()
  }
}
