// The timing of one traffic signal. Time is counted in whole steps, each a sixteenth note, and
// every signal goes through its cycle once in a bar.

must only panic explicitly

pub const steps_per_bar = 16
pub const steps_per_beat = 4

// Each of the two greens is followed by a step of red both ways, in which the crossing empties.
pub const green_steps_per_bar = steps_per_bar - 2
pub const longest_green = green_steps_per_bar - 1

// A step's place in its bar, counted from zero.
pub type Phase = Int where 0 <= it < steps_per_bar
pub type GreenLength = Int where 1 <= it <= longest_green

pub type Axis = east_west | north_south

// East-west traffic has green for `split` steps from `offset`, and north-south has what's left.
pub data Signal { offset: Phase, split: GreenLength }

pub fn phase_of(step: Int) -> Phase { step.floor_mod(steps_per_bar) }

pub fn Axis.other(self) -> Axis {
  if self == :east_west { :north_south } else { :east_west }
}

pub fn Signal.green_start(self, axis: Axis) -> Phase {
  if axis == :east_west { @offset } else { phase_of(@offset + @split + 1) }
}

pub fn Signal.green_length(self, axis: Axis) -> GreenLength {
  if axis == :east_west { @split } else { green_steps_per_bar - @split }
}

pub fn Signal.is_green(self, axis: Axis, step: Int) -> Bool {
  phase_of(phase_of(step) - @green_start(axis)) < @green_length(axis)
}

// The signal that gives `axis` this green, and the rest of the bar to the other axis.
pub fn Signal.with_green(axis: Axis, start: Phase, length: GreenLength) -> Signal {
  claim result.green_start(axis) == start and result.green_length(axis) == length

  match axis {
    :east_west => Signal { offset: start, split: length }
    :north_south => Signal {
      offset: phase_of(start + length + 1),
      split: green_steps_per_bar - length,
    }
  }
}

pub proof fn greens_never_meet(signal: Signal, axis: Axis, step: Size) {
  claim not (signal.is_green(axis, step) and signal.is_green(axis.other(), step))
  claim not (signal.is_green(axis, step) and signal.is_green(axis.other(), step + 1))
}

// No timing leaves a street at red for ever.
pub proof fn each_axis_has_its_turn(signal: Signal, axis: Axis, bar: u32) {
  claim signal.is_green(axis, bar * steps_per_bar + signal.green_start(axis))
}
