// A slider that adjusts the groove, with its name on one side and its reading on the other.
import browser
import ./history
import ./press { Press }

pub view Slider(
  name: Str,
  reading: Str,
  position: Int,
  low: Int,
  high: Int,
  disabled: Bool = false,
  on.slide: Int,
) {
  var press: Press? = none

  // A browser moves the thumb as soon as it's touched. So it's put back, and that position waits
  // here until the press counts, or the finger's next move gives another.
  var waiting: Int? = none

  fn slide(to: Int, input: EventHandle) {
    if @press?.counts != false { return on.slide(to) }
    @waiting = to
    if browser.event_of(input)?.target?.as<HTMLInputElement>() is some(field) {
      field.value = "{position}"
    }
  }

  fn follow(event: PointerEvent, is_lifted: Bool) {
    if edit @press is some(held) and held.start.id == event.id {
      if is_lifted { held.lift() } else { held.move(event) }
    }

    if @press?.counts == true and @waiting.take() is some(to) { on.slide(to) }
  }

  // A finger's scroll cancels its pointer, but the thumb has to stay put until the touch ends.
  fn let_go() {
    if @press?.counts == true { history.settle() }
    @press = none
    @waiting = none
  }

  <label class="slider">
    <span>{name}</span>
    <input
      type="range"
      aria-label={name}
      aria-valuetext={reading}
      min={low}
      max={high}
      value={position}
      disabled={disabled}
      on.input={slide(value, event.handle)}
      on.change={history.settle()}
      on.pointerdown={@press = Press(event)}
      on.touchstart={if edit @press is some(held) { held.touch(event) }}
      on.pointermove={follow(event, is_lifted: false)}
      on.pointerup={
        follow(event, is_lifted: true)
        let_go()
      }
      on.pointercancel={if event.pen { let_go() }}
      on.touchmove={@waiting = none}
      on.touchend={let_go()}
      on.touchcancel={let_go()}
    />
    <span class="reading">{reading}</span>
  </label>
}
