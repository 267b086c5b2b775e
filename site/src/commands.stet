// The keys that act when they're pressed. Those that act while they're down are levers of the helm.
import widgets/shortcuts { Command, Listener }
import ./frames
import ./input
import ./lamp
import ./rules/mimicry { button_filter }
import ./rules/species { Species }
import ./rules/vector { Vector }
import ./session
import ./tag
import ./viewport

pub type Action =
  | tune(Species)
  | light_all
  | zoom_in
  | zoom_out
  | look(Vector)
  | read_tag
  | find_eel
  | cancel_gulp
  | pause

pub const all = List.filled_by(Species.all.size, index => tuning(Species.all[index])) + [
  Command { id: Action.light_all, label: "Light all", keys: "0" },
  Command { id: Action.zoom_in, label: "Zoom in", keys: "e" },
  Command { id: Action.zoom_in, label: "Zoom in", keys: "plus" },
  Command { id: Action.zoom_in, label: "Zoom in", keys: "=" },
  Command { id: Action.zoom_out, label: "Zoom out", keys: "q" },
  Command { id: Action.zoom_out, label: "Zoom out", keys: "-" },
  Command { id: Action.look(Vector(0.0, -1.0)), label: "Look up", keys: "i" },
  Command { id: Action.look(Vector(-1.0, 0.0)), label: "Look left", keys: "j" },
  Command { id: Action.look(Vector(0.0, 1.0)), label: "Look down", keys: "k" },
  Command { id: Action.look(Vector(1.0, 0.0)), label: "Look right", keys: "l" },
  Command { id: Action.read_tag, label: "Tag, up close", keys: "t" },
  Command { id: Action.find_eel, label: "Find your eel", keys: "f" },
  Command { id: Action.cancel_gulp, label: "Call off a gulp", keys: "escape" },
  Command { id: Action.pause, label: "Pause", keys: "p" },
]

// Many layouts type + with Shift, which makes it another shortcut. The help needn't list it twice.
const heard = all + [Command { id: Action.zoom_in, label: "Zoom in", keys: "shift+plus" }]

fn tuning(kind: Species) -> Command<Action> {
  Command { id: Action.tune(kind), label: kind.label, keys: "{Int(kind) + 1}" }
}

pub fn chosen_by(edit listener: Listener, event: KeyEvent) -> Action? {
  listener.press(event, heard)
}

// The lamp is off limits until the start, since looking has to cost something.
pub fn run(chosen: Action) {
  match chosen {
    :tune(kind) => if session.screen is not :welcome {
      lamp.toggle(button_filter(kind, session.mimicry))
    }
    :light_all => lamp.open_wide()
    :zoom_in => viewport.zoom_by(2.0)
    :zoom_out => viewport.zoom_by(0.5)
    :look(way) => viewport.pan(way)
    :read_tag => tag.toggle_in_middle()
    :find_eel => viewport.center_on(frames.now.player().position)
    :cancel_gulp => input.cancel()
    :pause => session.pause()
  }
}
