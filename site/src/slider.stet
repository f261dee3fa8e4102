// A slider that adjusts the groove, with its name on one side and its reading on the other.
import browser
import ./history
import ./press { Ending, follow_press }

pub view Slider(
  name: Str,
  reading: Str,
  position: Int,
  low: Int,
  high: Int,
  disabled: Bool = false,
  on.slide: Int,
) {
  <label class="slider">
    <span>{name}</span>
    <RangeInput
      aria-label={name}
      aria-valuetext={reading}
      min={low}
      max={high}
      disabled={disabled}
      position={position}
      on.slide={on.slide(value)}
      on.release={history.settle()}
    />
    <span class="reading">{reading}</span>
  </label>
}

// The browser's slider, but one that a scroll can't move.
view RangeInput(position: Int, on.slide: Int, on.release, ...input) {
  live press = follow_press(on.drag: slide_to_waiting(), on.end: end(value))

  // A browser moves the thumb as soon as it's touched. So it's put back, and that position waits
  // here until the press counts, or the finger's next move gives another.
  var waiting: Int? = none

  fn slide_or_wait(to: Int, input: EventHandle) {
    if not @press.may_be_a_scroll { return on.slide(to) }
    @waiting = to
    if browser.event_of(input)?.target?.as<HTMLInputElement>() is some(field) {
      field.value = "{position}"
    }
  }

  fn slide_to_waiting() {
    if @waiting.take() is some(to) { on.slide(to) }
  }

  fn end(ending: Ending) {
    @waiting = none
    if ending != :ignored { on.release() }
  }

  // A finger's scroll cancels its pointer, but the thumb has to stay put until the touch ends. So
  // this hears the touch's events as well as the pointer's.
  <input
    type="range"
    ...
    value={position}
    on.input={slide_or_wait(value, event.handle)}
    on.change={on.release()}
    on.pointerdown={@press.start(event)}
    on.pointermove={@press.move(event)}
    on.pointerup={@press.lift(event)}
    on.pointercancel={if event.pen { @press.cancel() }}
    on.touchstart={@press.touch(event)}
    on.touchmove={@waiting = none}
    on.touchend={@press.cancel()}
    on.touchcancel={@press.cancel()}
  />
}
