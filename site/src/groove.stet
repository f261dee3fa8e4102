// A groove is all that a person composes: the signals' timing, the crossings' pitches, and the
// stream of cars that enters each street.
import ./music { Degree, Key }
import ./signal { GreenLength, Phase, Signal, steps_per_bar }
import ./streets { Crossing, Street, crossing_count, street_count }
import ./vehicle { Vehicle }

must only panic explicitly

pub const slowest_tempo = 60
pub const fastest_tempo = 150
pub const shortest_interval = 2
pub const longest_interval = 16

// Beats in a minute.
pub type Tempo = Int where slowest_tempo <= it <= fastest_tempo
pub type Percent = Int where 0 <= it <= 100
pub type Interval = Int where shortest_interval <= it <= longest_interval

// While the street is open, a car arrives on step `first`, and then every `interval` steps.
pub data Stream { vehicle: Vehicle, interval: Interval, first: Phase = 0, is_open: Bool = true }

pub data Groove {
  tempo: Tempo,
  swing: Percent,
  key: Key,
  streams: [Stream; street_count],
  signals: [Signal; crossing_count],
  degrees: [Degree; crossing_count],
}

// One street's share of a signal.
pub data Green { start: Phase, length: GreenLength }

pub fn Stream.arrives_on(self, step: Size) -> Bool {
  @is_open and step >= @first and (step - @first) % @interval == 0
}

pub fn Groove.stream(self, street: Street) -> edit Stream { @streams[Int(street)] }
pub fn Groove.signal(self, crossing: Crossing) -> Signal { @signals[Int(crossing)] }
pub fn Groove.degree(self, crossing: Crossing) -> edit Degree { @degrees[Int(crossing)] }
pub fn Groove.pitch(self, crossing: Crossing) -> Int { @key.pitch(@degree(crossing)) }

// The streets that a car arrives on in this step.
pub fn Groove.arrivals_on(self, step: Size) -> List<Street> {
  Street.all.filter(street => @stream(street).arrives_on(step))
}

pub fn Groove.step_seconds(self) -> F64 { 60.0 / F64(@tempo * signal.steps_per_beat) }

pub fn Groove.green(self, crossing: Crossing, street: Street) -> Green {
  (timing, axis) = (@signal(crossing), crossing.axis_of(street))
  Green { start: timing.green_start(axis), length: timing.green_length(axis) }
}

pub fn Groove.set_green(edit self, crossing: Crossing, street: Street, green: Green) {
  claim @green(crossing, street) == green

  @signals[Int(crossing)] = Signal.with_green(crossing.axis_of(street), green.start, green.length)
}
