// The keyboard shortcuts.
import browser
import widgets/shortcuts { Command }
import ./edits
import ./focus
import ./guide
import ./player
import ./selection
import ./streets { Street }

pub type Action = play | route(Street) | wave | lone_car | solo | undo | redo | help

pub const all: List<Command<Action>> = [
  Command { id: :play, label: "Play or pause", keys: "space" },
  Command { id: :wave, label: "Make a green wave", keys: "w" },
  Command { id: :lone_car, label: "Send a lone car", keys: "l" },
  Command { id: :solo, label: "Solo the route", keys: "s" },
  Command { id: :undo, label: "Undo", keys: "mod+z" },
  Command { id: :redo, label: "Redo", keys: "mod+shift+z" },
  route_command(:main, "1"),
  route_command(:harbor, "2"),
  route_command(:garden, "3"),
  route_command(:depot, "4"),
  route_command(:mill, "5"),
  Command { id: :help, label: "How it works", keys: "?" },
]

fn route_command(street: Street, keys: shortcuts.Keys) -> Command<Action> {
  Command { id: :route(street), label: street.title, keys }
}

var listener = shortcuts.Listener()

// For each key, `player.openings` as it was last pressed.
var pressed_at = Map<Text, Int>()

// A held key belongs to the groove that was open when it was pressed. Once another opens, its
// repeats reach neither the shortcuts nor any control.
task drop_late_repeats { document.on_keydown(key => check_repeat(key), capture: true) }

fn check_repeat(key: KeyboardEvent) {
  if not key.repeat {
    @pressed_at[key.code] = player.openings
  } else if @pressed_at.get(key.code) != player.openings {
    key.prevent_default()
    key.stop_propagation()
  }
}

// Space is how a keyboard presses these, so it's left to them.
fn is_on_a_button() -> Bool {
  document.active_element?.matches("button:enabled, [type=checkbox]") else false
}

fn action_of(key: KeyEvent) -> Action? {
  if key.key != " " { return @listener.press(key, all) }

  // After a click Space is the page's, even on a closed list, which counts as a text field.
  if focus.is_left_by_pointer() {
    return @listener.press(KeyEvent { ..key, in_text_field: false }, all)
  }

  if is_on_a_button() { none } else { @listener.press(key, all) }
}

pub fn press(key: KeyEvent) {
  chosen = action_of(key) else return
  if key.repeat and chosen is not :undo | :redo { return }
  match chosen {
    :play => player.toggle()
    :route(street) => selection.select_route(street)
    :wave => edits.make_wave()
    :lone_car => player.toggle_lone_car()
    :solo => player.set_solo(not player.is_solo)
    :undo => player.retrace(:back, is_repeat: key.repeat)
    :redo => player.retrace(:forward, is_repeat: key.repeat)
    :help => guide.open_help()
  }
}
