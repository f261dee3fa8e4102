// A green as a band along one bar, which can be dragged. Positions are in steps from the bar's
// start, and a band that runs past the bar's end carries on at its start.
import ./section { Green }
import ./signal { Phase, longest_green, phase_of, steps_per_bar }

pub data Span { from: Int, length: Int }

// The one or two pieces in which a stretch of the bar is drawn.
pub fn spans(start: Phase, length: Int) -> List<Span> {
  overhang = max(start + length - steps_per_bar, 0)
  [Span { from: start, length: length - overhang }, Span { from: 0, length: overhang }].filter(
    span => span.length > 0
  )
}

// Where the band's handle is, from 1 to the bar's end.
pub fn end_of(green: Green) -> Int { phase_of(green.start + green.length - 1) + 1 }

// A band that's being dragged: the green as it was picked up, and where.
pub type Grip { green: Green, position: F64, is_resizing: Bool }

const handle_reach = 0.45

// A press on the handle resizes the band, and one on its body moves it. A press on the red first
// brings the band's start there.
pub fn Grip.new(green: Green, position: F64) -> Grip {
  is_resizing = (position - F64(end_of(green))).abs() < handle_reach
  step = position.floor().to_int_clamped(0, steps_per_bar - 1)
  is_on_red = not is_resizing and phase_of(step - green.start) >= green.length
  Grip {
    green: if is_on_red { Green { ..green, start: step } } else { green },
    position,
    is_resizing,
  }
}

pub fn Grip.dragged_to(self, position: F64) -> Green {
  shift = (position - @position).round().to_int() else 0
  if @is_resizing {
    Green { ..@green, length: (@green.length + shift).clamp(1, longest_green) }
  } else {
    Green { ..@green, start: phase_of(@green.start + shift) }
  }
}
