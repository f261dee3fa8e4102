// What a held key's repeats may do. They never change any groove but the one that was open when the
// key was pressed, and that takes two rules:
//
// - Once another groove has opened, however that happened, `drop_late_repeats` keeps the repeats
//   from the shortcuts and from every control.
// - A repeat never opens a groove itself. Only Undo and Redo could, so the repeats of their
//   shortcuts, and of Enter on their buttons, go through `repeat_step`.
import browser
import ./history { Direction }
import ./player

// For each key, how many grooves had been opened when it was last pressed.
var pressed_at = Map<Text, Int>()

task drop_late_repeats { document.on_keydown(key => drop_if_late(key), capture: true) }

fn drop_if_late(key: KeyboardEvent) {
  if not key.repeat {
    @pressed_at[key.code] = player.openings
  } else if @pressed_at.get(key.code) != player.openings {
    key.prevent_default()
    key.stop_propagation()
  }
}

// Undoes or redoes a step, but stops short of an opening or a delete.
pub fn repeat_step(direction: Direction) {
  if history.next_deed(direction) is some(deed) and deed.opens_a_groove() { return }
  player.retrace(direction)
}

// A held Enter would click the Undo or Redo button again and again, as if each were a fresh press.
pub fn repeat_on_button(key: KeyEvent, direction: Direction) {
  if key.key == "Enter" and key.repeat {
    key.prevent_default()
    repeat_step(direction)
  }
}
