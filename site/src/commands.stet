// The keyboard's shortcuts.
import widgets/shortcuts { Command }
import ./hand { Tool }
import ./rules/wheel { Material }
import ./state

pub type Action = choose(Tool) | choose_material(Material) | undo | redo

pub const all: List<Command<Action>> = List.filled_by(
  hand.sizes.size,
  index => wheel_command(index),
)
  + [
    Command { id: Action.choose_material(:oak), label: "Oak", keys: "o" },
    Command { id: Action.choose_material(:brass), label: "Brass", keys: "b" },
    Command { id: Action.choose(:flywheel), label: "Flywheel", keys: "f" },
    Command { id: Action.choose(:move), label: "Move", keys: "m" },
    Command { id: Action.choose(:sell), label: "Sell", keys: "s" },
    Command { id: Action.choose(:look), label: "Put down", keys: "escape" },
    Command { id: Action.undo, label: "Undo", keys: "mod+z" },
    Command { id: Action.redo, label: "Redo", keys: "mod+shift+z" },
  ]

var listener = shortcuts.Listener()

fn wheel_command(index: Int) -> Command<Action> {
  teeth = hand.sizes[index]
  Command { id: Action.choose(:wheel(teeth)), label: "{teeth} teeth", keys: "{index + 1}" }
}

pub fn press(event: KeyEvent) {
  match @listener.press(event, all) else return {
    :choose(tool) => hand.choose(tool)
    :choose_material(material) => hand.choose_material(material)
    :undo => state.take_step(:undo)
    :redo => state.take_step(:redo)
  }
}
