// A pointer that's down on a control. A finger may be about to scroll the page, so its press counts
// only once it has gone sideways, or has lifted as a tap. A mouse's counts at once.
import browser

// A browser has decided whether to scroll by the time that a finger has gone this many pixels.
const wavering = 16.0

// A press that's `undecided` may still be a tap or a drag, and one that's `no_tap` only a drag.
type Stage = undecided | no_tap | counting
data Press { start: PointerEvent, stage: Stage }

// One that never came to count is `ignored`, however it ended.
pub type Ending = lifted | canceled | ignored

// A control passes its pointer's events to this. `on.grab` is told where the press began, as soon
// as it counts, and from then on `on.drag` is told each place that the pointer comes to.
pub helper follow_press(on.grab: PointerEvent, on.drag: PointerEvent, on.end: Ending) {
  var press: Press? = none

  pub live is_down = @press is not none
  pub live may_be_a_scroll = @press?.stage is some(:undecided | :no_tap)

  pub fn is_by(event: PointerEvent) -> Bool { @press?.start.id == event.id }

  pub fn start(event: PointerEvent) {
    @press = Press { start: event, stage: :undecided }
    if not (event.touch or event.pen) { grab(event) }
  }

  // A touch that stops a gliding page belongs to that scroll. The browser marks it as uncancelable.
  pub fn touch(touchstart: BasicEvent) {
    if browser.event_of(touchstart.handle)?.cancelable == false { rule_out_tap() }
  }

  pub fn move(event: PointerEvent) {
    if not is_by(event) { return }
    if not @may_be_a_scroll { return on.drag(event) }

    from = copy @press?.start else return
    (across, along) =
      ((event.client_x - from.client_x).abs(), (event.client_y - from.client_y).abs())
    if across > max(along, wavering) { grab(event) } else if along > wavering { rule_out_tap() }
  }

  pub fn lift(event: PointerEvent) {
    if is_by(event) and @press?.stage == :undecided { grab(event) }
    end(:lifted)
  }

  pub fn cancel() { end(:canceled) }

  fn rule_out_tap() {
    if edit @press is some(held) and held.stage == :undecided { held.stage = :no_tap }
  }

  fn grab(event: PointerEvent) {
    from = copy @press?.start else return
    @press = Press { start: from, stage: :counting }
    on.grab(from)
    on.drag(event)
  }

  fn end(ending: Ending) {
    ended = @press.take() else return
    on.end(if ended.stage == :counting { ending } else { :ignored })
  }
}
