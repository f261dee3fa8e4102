// One section of a groove: the signals' timing and pins, the crossings' pitches, and the stream of
// cars that enters each street.
import ./music { Degree, Key }
import ./signal { GreenLength, Phase, Signal }
import ./streets { Crossing, Street, crossing_count, street_count }
import ./vehicle { Vehicle }

must only panic explicitly

pub const shortest_interval = 2
pub const longest_interval = 16
pub const longest_section = 16

pub type Interval = Int where shortest_interval <= it <= longest_interval
pub type Bars = Int where 1 <= it <= longest_section

// While the street is open, a car arrives on step `first`, and then every `interval` steps. While
// it's muted, its cars drive on unheard.
pub data Stream {
  vehicle: Vehicle,
  interval: Interval,
  first: Phase = 0,
  is_open: Bool = true,
  is_muted: Bool = false,
}

pub data Section {
  bars: Bars = 8,
  streams: [Stream; street_count],
  signals: [Signal; crossing_count],
  degrees: [Degree; crossing_count],
  // No edit changes a pinned signal.
  pins: [Bool; crossing_count] = [false; crossing_count],
}

// One street's share of a signal.
pub data Green { start: Phase, length: GreenLength }

pub fn Stream.arrives_on(self, step: Size) -> Bool {
  @is_open and step >= @first and (step - @first) % @interval == 0
}

pub fn Section.stream(self, street: Street) -> edit Stream { @streams[Int(street)] }
pub fn Section.signal(self, crossing: Crossing) -> Signal { @signals[Int(crossing)] }
pub fn Section.degree(self, crossing: Crossing) -> edit Degree { @degrees[Int(crossing)] }
pub fn Section.is_pinned(self, crossing: Crossing) -> edit Bool { @pins[Int(crossing)] }
pub fn Section.pitch(self, crossing: Crossing, key: Key) -> Int { key.pitch(@degree(crossing)) }

// The streets that a car arrives on in this step.
pub fn Section.arrivals_on(self, step: Size) -> List<Street> {
  Street.all.filter(street => @stream(street).arrives_on(step))
}

pub fn Section.green(self, crossing: Crossing, street: Street) -> Green {
  (timing, axis) = (@signal(crossing), crossing.axis_of(street))
  Green { start: timing.green_start(axis), length: timing.green_length(axis) }
}

// Each light that was pinned has the greens that it had, on both of its streets.
pub spec fn keeps_pinned_lights(before: Section, after: Section) -> Bool {
  every crossing: Crossing {
    if before.is_pinned(crossing) { after.signal(crossing) == before.signal(crossing) }
  }
}

// Every edit of a light's timing comes through here, so a pin stops even a drag that's under way.
pub fn Section.set_signal(edit self, crossing: Crossing, timing: Signal) {
  claim keeps_pinned_lights(old self, self)

  if not @is_pinned(crossing) { @signals[Int(crossing)] = timing }
}

pub fn Section.set_green(edit self, crossing: Crossing, street: Street, green: Green) {
  claim if old @is_pinned(crossing) {
    identical(self, old self)
  } else {
    @green(crossing, street) == green
  }

  @set_signal(crossing, Signal.with_green(crossing.axis_of(street), green.start, green.length))
}
