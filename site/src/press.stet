// A pointer that's down on a control. A finger may be about to scroll the page, so its press counts
// only once it has gone sideways, or has lifted as a tap.
import browser

// A browser has decided whether to scroll by the time that a finger has gone this many pixels.
const wavering = 16.0

pub type Press { pub readonly start: PointerEvent, pub readonly counts: Bool, can_tap: Bool = true }

pub fn Press.new(start: PointerEvent) -> Press {
  Press { start, counts: not (start.touch or start.pen) }
}

// A touch that stops a gliding page belongs to that scroll. The browser marks it as uncancelable.
pub fn Press.touch(edit self, touchstart: BasicEvent) {
  if browser.event_of(touchstart.handle)?.cancelable == false { @can_tap = false }
}

pub fn Press.move(edit self, to: PointerEvent) {
  (across, along) = ((to.client_x - @start.client_x).abs(), (to.client_y - @start.client_y).abs())
  if across > max(along, wavering) { @counts = true }
  if along > wavering { @can_tap = false }
}

pub fn Press.lift(edit self) {
  if @can_tap { @counts = true }
}
