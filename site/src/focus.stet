// Whether a pointer or the keyboard put the focus where it is. A browser's `:focus-visible` can't
// tell, since any key turns that on.
import browser

const controls = "button, input, select"

// Each of these borrows the focus, and gives it back as it closes.
const popups = "dialog, [popover]"

// It's true from a click or a tap until the keyboard moves the focus, or works a menu.
var is_from_pointer = false

// The control that a pointer last pressed, and the one outside any popup that last had the focus.
var pressed: Element? = none
var focused: Element? = none

// An open menu keeps its keys, however it was opened.
pub fn is_left_by_pointer() -> Bool {
  @is_from_pointer and document.active_element?.closest("[role=menu]") is none
}

task follow_focus {
  // A list opens before the mouse's button is up, and a finger on a slider sends no mousedown.
  document.on_mousedown(event => note_press(event), capture: true)
  document.on_pointerup(event => note_press(event), capture: true)
  document.on_focusin(event => note_focus(event), capture: true)
  document.on_keydown(event => note_key(event), capture: true)
}

fn around(event: Event, selector: Str) -> Element? {
  event.target?.as<Element>()?.closest(selector)
}

fn note_press(event: Event) {
  @is_from_pointer = true
  @pressed = around(event, controls) else around(event, "label")?.query_selector(controls)
}

fn note_focus(event: Event) {
  control = around(event, controls) else return
  if around(event, popups) is not none { return }
  if control != @pressed and control != @focused { @is_from_pointer = false }

  @focused = control
}

fn note_key(event: KeyboardEvent) {
  if event.key == "Escape" or around(event, "dialog") is not none { return }
  if event.key == "Tab" or around(event, "[role=menu]") is not none { @is_from_pointer = false }
}
