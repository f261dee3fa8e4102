// The keyboard shortcuts.
import browser
import widgets/shortcuts { Command }
import ./edits
import ./focus
import ./guide
import ./held_keys
import ./history { Direction }
import ./player
import ./selection
import ./streets { Street }

pub type Action = play | route(Street) | wave | lone_car | solo | retrace(Direction) | help

pub const all: List<Command<Action>> = [
  Command { id: :play, label: "Play or pause", keys: "space" },
  Command { id: :wave, label: "Make a green wave", keys: "w" },
  Command { id: :lone_car, label: "Send a lone car", keys: "l" },
  Command { id: :solo, label: "Solo the route", keys: "s" },
  Command { id: :retrace(:back), label: "Undo", keys: "mod+z" },
  Command { id: :retrace(:forward), label: "Redo", keys: "mod+shift+z" },
  route_command(:main, "1"),
  route_command(:harbor, "2"),
  route_command(:garden, "3"),
  route_command(:depot, "4"),
  route_command(:mill, "5"),
  Command { id: :help, label: "How it works", keys: "?" },
]

fn route_command(street: Street, keys: shortcuts.Keys) -> Command<Action> {
  Command { id: :route(street), label: street.title, keys }
}

var listener = shortcuts.Listener()

// Space is how a keyboard presses these, so it's left to them.
fn is_on_a_button() -> Bool {
  document.active_element?.matches("button:enabled, [type=checkbox]") else false
}

fn action_of(key: KeyEvent) -> Action? {
  if key.key != " " { return @listener.press(key, all) }

  // After a click Space is the page's, even on a closed list, which counts as a text field.
  if focus.is_left_by_pointer() {
    return @listener.press(KeyEvent { ..key, in_text_field: false }, all)
  }

  if is_on_a_button() { none } else { @listener.press(key, all) }
}

pub fn press(key: KeyEvent) {
  chosen = action_of(key) else return
  if key.repeat {
    // Only Undo and Redo repeat.
    if chosen is :retrace(direction) { held_keys.repeat_step(direction) }
    return
  }

  match chosen {
    :play => player.toggle()
    :route(street) => selection.select_route(street)
    :wave => edits.make_wave()
    :lone_car => player.toggle_lone_car()
    :solo => player.set_solo(not player.is_solo)
    :retrace(direction) => player.retrace(direction)
    :help => guide.open_help()
  }
}
