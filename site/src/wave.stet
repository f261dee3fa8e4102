// Green waves, and the trip of a lone car, which shows whether a route has one.
import ./section { Green, Section, keeps_pinned_lights }
import ./signal { Phase, longest_green, phase_of, steps_per_bar }
import ./song_clock { lead_in_steps }
import ./streets { Crossing, Street }
import ./traffic { Traffic, is_alone_at, is_on_schedule, planned_green }

must only panic explicitly

// Each light on the route turns green just as the street's first car gets there.
pub fn is_wave(section: Section, street: Street) -> Bool {
  claim result == every crossing: Crossing {
    if crossing.is_on(street) {
      section.green(crossing, street).start == due_at(section, street, crossing)
    }
  }

  Crossing.all.all(
    crossing => not crossing.is_on(street)
      or section.green(crossing, street).start == due_at(section, street, crossing)
  )
}

fn due_at(section: Section, street: Street, crossing: Crossing) -> Phase {
  phase_of(section.stream(street).first + crossing.cell_on(street))
}

// The pinned lights that a wave would have to move, in the order that a car meets them.
pub fn pins_in_the_way(section: Section, street: Street) -> List<Crossing> {
  claim every crossing: Crossing {
    result.has(crossing) == is_in_the_way(section, street, crossing)
  }

  street.crossings().filter(
    it => section.is_pinned(it) and section.green(it, street).start != due_at(section, street, it)
  )
}

spec fn is_in_the_way(section: Section, street: Street, crossing: Crossing) -> Bool {
  arrival = section.stream(street).first + crossing.cell_on(street)
  crossing.is_on(street)
    and section.is_pinned(crossing)
    and section.green(crossing, street).start != arrival % steps_per_bar
}

// Offsets the route's lights into a green wave. Part of a wave could still stop the car, so this
// does nothing if a pinned light is in the way.
pub fn make_wave(edit section: Section, street: Street) {
  spec is_blocked = any crossing: Crossing { is_in_the_way(old section, street, crossing) }
  claim if is_blocked { identical(section, old section) } else { is_wave(section, street) }
  claim keeps_pinned_lights(old section, section)

  // Nothing changes but the offsets of this route's lights.
  claim identical(section, Section { ..old section, signals: section.signals })
  claim every crossing: Crossing {
    (now, before) = (section.signal(crossing), (old section).signal(crossing))
    if crossing.is_on(street) { now.split == before.split } else { now == before }
  }

  if not pins_in_the_way(section, street).is_empty() { return }
  for done, crossing in Crossing.all {
    invariant every other: Crossing {
      (now, before) = (section.signal(other), (old section).signal(other))
      if Int(other) < done and other.is_on(street) {
        now.split == before.split
          and section.green(other, street).start == due_at(section, street, other)
      } else {
        now == before
      }
    }

    if not crossing.is_on(street) { continue }
    length = section.green(crossing, street).length
    section.set_green(crossing, street, Green { start: due_at(section, street, crossing), length })
  }
}

// A wave is only as wide as the route's shortest green.
pub fn shortest_green(section: Section, street: Street) -> Int {
  claim any crossing: Crossing {
    crossing.is_on(street) and result == section.green(crossing, street).length
  }

  claim every crossing: Crossing {
    if crossing.is_on(street) { result <= section.green(crossing, street).length }
  }

  var shortest = longest_green
  for crossing in Crossing.all {
    if crossing.is_on(street) {
      shortest = min(shortest, section.green(crossing, street).length)
    }
  }

  shortest
}

// A light on a wave whose green is too short for all the cars that the first light lets through.
pub data Bottleneck { crossing: Crossing, length: Int, first_length: Int }

// The earliest one, if the route has a wave.
pub fn bottleneck(section: Section, street: Street) -> Bottleneck? {
  claim (result is not none)
    == (is_wave(section, street)
      and any crossing: Crossing { is_narrower(section, street, crossing) })
  claim if result is some(found) {
    is_narrower(section, street, found.crossing)
      and found.length == section.green(found.crossing, street).length
      and found.first_length == section.green(street.crossings()[0], street).length
      and every other: Crossing {
        if is_narrower(section, street, other) {
          found.crossing.cell_on(street) <= other.cell_on(street)
        }
      }
  }

  if not is_wave(section, street) { return none }
  first_length = section.green(street.crossings()[0], street).length
  shorter =
    Crossing.all.filter(it => it.is_on(street) and section.green(it, street).length < first_length)
  crossing = try shorter.min_by(it => it.cell_on(street))
  Bottleneck { crossing, length: section.green(crossing, street).length, first_length }
}

spec fn is_narrower(section: Section, street: Street, crossing: Crossing) -> Bool {
  crossing.is_on(street)
    and section.green(crossing, street).length < section.green(street.crossings()[0], street).length
}

// The step is the first car's in its bar, or is later by less than each of the route's greens.
pub spec fn is_in_band(section: Section, street: Street, departure: Size) -> Bool {
  lateness = phase_of(departure - section.stream(street).first)
  every crossing: Crossing {
    if crossing.is_on(street) { lateness < section.green(crossing, street).length }
  }
}

// This states the wave's promise in terms of the traffic itself, and only tests run it. Whatever is
// on the other streets, a car that enters the empty route within the wave's band moves on by a cell
// in every step, until it has left by the far end.
pub fn lone_car_never_stops(edit section: Section, street: Street, edit traffic: Traffic) -> Bool {
  require traffic.lane(street).is_empty() and pins_in_the_way(section, street).is_empty()
  require phase_of(traffic.step - section.stream(street).first) < shortest_green(section, street)
  claim result

  spec departure = traffic.step
  prove is_in_band(section, street, departure)
  make_wave(edit section, street)
  traffic.advance_with(section, [street])
  for at in 0..street.length {
    invariant traffic.step == departure + at + 1 and is_on_schedule(traffic, section)
    invariant is_alone_at(traffic.lane(street), at)

    if traffic.lane(street).cells[at] is none { return false }
    others = section.arrivals_on(traffic.step).filter(other => other != street)
    prove every next: Crossing {
      if street.crossing_at(at + 1) == next { planned_green(section, next, traffic.step) == street }
    } by {
      wave_is_green_on_arrival(section, street, next, departure)
    }

    traffic.advance_with(section, others)
    prove not traffic.shows_red(street, at + 1)
  }

  traffic.lane(street).is_empty()
}

pub proof fn wave_is_green_on_arrival(
  section: Section,
  street: Street,
  crossing: Crossing,
  departure: Size,
) {
  spec green = section.green(crossing, street)
  spec lateness = phase_of(departure - section.stream(street).first)
  spec arrival = departure + crossing.cell_on(street)

  require crossing.is_on(street)
    and is_wave(section, street)
    and is_in_band(section, street, departure)

  claim planned_green(section, crossing, arrival) == street

  // The car is as far into this green as it was behind the first car when it set off.
  prove phase_of(phase_of(arrival) - green.start) == lateness
}

// A lone car's passage through one light: the step on which it would cross if it didn't have to
// stop, and how many steps it waits.
pub data Passage { crossing: Crossing, due: Int, wait: Int }

// All that a lone car's trip depends on. There's a green for each crossing that's on the street.
pub data Course { street: Street, first: Phase, greens: List<Green?> }

pub fn Course.new(section: Section, street: Street) -> Course {
  greens = Crossing.all.map(it => if it.is_on(street) { section.green(it, street) } else { none })
  Course { street, first: section.stream(street).first, greens }
}

pub proof fn course_sets_the_delays(one: Section, other: Section, street: Street, cell: Int) {
  require Course(one, street) == Course(other, street)
  claim delay_at(one, street, cell) == delay_at(other, street, cell)

  if cell >= 0 { course_sets_the_delays(one, other, street, cell - 1) }
}

// How many steps it is from `step` until the light is green.
pub spec fn time_to_green(green: Green, step: Int) -> Int {
  is_green = (step - green.start).floor_mod(steps_per_bar) < green.length
  if is_green { 0 } else { (green.start - step).floor_mod(steps_per_bar) }
}

// How many steps a lone car has waited in all, once it has got to this cell.
pub spec fn delay_at(section: Section, street: Street, cell: Int) -> Int {
  claim result >= 0

  if cell < 0 { return 0 }
  earlier = delay_at(section, street, cell - 1)
  crossing = street.crossing_at(cell) else return earlier
  due = section.stream(street).first + cell + earlier
  earlier + time_to_green(section.green(crossing, street), due)
}

proof fn only_lights_delay(section: Section, street: Street, from: Int, to: Int) {
  require -1 <= from <= to
  require every crossing: Crossing {
    not (crossing.is_on(street) and from < crossing.cell_on(street) <= to)
  }

  claim delay_at(section, street, to) == delay_at(section, street, from)

  if from < to { only_lights_delay(section, street, from, to - 1) }
}

spec fn is_true_passage(passage: Passage, section: Section, street: Street) -> Bool {
  cell = passage.crossing.cell_on(street)
  earlier = delay_at(section, street, cell - 1)
  passage.due == section.stream(street).first + cell + earlier
    and passage.wait == delay_at(section, street, cell) - earlier
}

// The trip of the street's first car, if it had the street to itself.
pub fn lone_trip(section: Section, street: Street) -> List<Passage> {
  claim result.map(passage => passage.crossing) == street.crossings()
  claim if is_wave(section, street) { stop_count(result) == 0 }

  claim every passage in result { is_true_passage(passage, section, street) }

  var trip = List<Passage>(), waited = 0
  for done, crossing in street.crossings() {
    invariant if is_wave(section, street) { waited == 0 and stop_count(trip) == 0 }
    invariant every passage in trip { is_true_passage(passage, section, street) }
    invariant waited == delay_at(section, street, last_light(street, done))

    proof no_light_is_skipped(street, done)
    proof only_lights_delay(section, street, last_light(street, done), crossing.cell_on(street) - 1)
    due = section.stream(street).first + crossing.cell_on(street) + waited
    green = section.green(crossing, street)
    since_green = phase_of(due - green.start)
    wait = if since_green < green.length { 0 } else { steps_per_bar - since_green }
    trip.push(Passage { crossing, due, wait })
    waited += wait
  }

  trip
}

spec fn last_light(street: Street, passed: Int) -> Int {
  if passed == 0 { -1 } else { street.crossings()[passed - 1].cell_on(street) }
}

proof fn no_light_is_skipped(street: Street, passed: Int) {
  require 0 <= passed < street.crossings().size

  spec next = street.crossings()[passed].cell_on(street)
  claim last_light(street, passed) < next
  claim every other: Crossing {
    not (other.is_on(street) and last_light(street, passed) < other.cell_on(street) < next)
  }
}

// A car that has got to `cell` stands there while the next is red, which is just for that delay.
pub proof fn red_lasts_for_the_delay(section: Section, street: Street, cell: Int, step: Size) {
  spec waited = step - 1 - (lead_in_steps + section.stream(street).first) - cell

  require -1 <= cell < street.length
  require delay_at(section, street, cell) <= waited <= delay_at(section, street, cell + 1)

  claim (waited < delay_at(section, street, cell + 1))
    == (street.crossing_at(cell + 1) is some(next) and planned_green(section, next, step) != street)
  claim delay_at(section, street, cell + 1) <= delay_at(section, street, cell + 2)
}

pub fn stop_count(trip: [Passage]) -> Int { trip.count(passage => passage.wait > 0) }
