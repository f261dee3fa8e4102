// The whole town, one step at a time: the lights change, the cars move, and new ones arrive.
import ./section { Section }
import ./lane { Car, Lane, moves_unless_held, room_depends_on_cells_ahead, stays_or_moves_on }
import ./signal { steps_per_bar }
import ./streets { Crossing, Street, crossing_count, street_count }
import ./vehicle { Vehicle }

must only panic explicitly

// For each crossing, the street that has green. It's none while both have red.
type Lights = [Street?; crossing_count]

pub type Traffic {
  // The step that comes next.
  pub readonly step: Size,
  pub readonly lanes: [Lane; street_count],
  lights: Lights,
}
  claim every street: Street { @lanes[Int(street)].street == street }
  claim every street: Street { obeys(@lanes[Int(street)], @lights) }

// None of the lane's cars is in a crossing that shows it red.
spec fn obeys(lane: Lane, lights: Lights) -> Bool {
  every crossing: Crossing {
    if crossing.is_on(lane.street) and lane.cells[crossing.cell_on(lane.street)] is not none {
      lights[Int(crossing)] == lane.street
    }
  }
}

pub fn Traffic.empty(step: Size = 0) -> Traffic {
  Traffic {
    step,
    lanes: [Lane(:main), Lane(:harbor), Lane(:garden), Lane(:depot), Lane(:mill)],
    lights: [none; crossing_count],
  }
}

pub fn Traffic.lane(self, street: Street) -> read Lane { @lanes[Int(street)] }

pub fn Traffic.is_green(self, crossing: Crossing, street: Street) -> Bool {
  @lights[Int(crossing)] == street
}

pub fn Traffic.car_in(self, crossing: Crossing, street: Street) -> Car? {
  require crossing.is_on(street)

  @lane(street).cells[crossing.cell_on(street)]
}

pub proof fn crossings_are_safe(traffic: Traffic, crossing: Crossing) {
  spec (one, other) = (crossing.east_west, crossing.north_south)
  claim not (traffic.is_green(crossing, one) and traffic.is_green(crossing, other))
  claim traffic.car_in(crossing, one) is none or traffic.car_in(crossing, other) is none
}

pub fn planned_green(section: Section, crossing: Crossing, step: Int) -> Street? {
  // A street has green for just the steps that the chart and the sliders give it.
  claim every street: Street {
    green = section.green(crossing, street)
    (result == street)
      == (crossing.is_on(street) and (step - green.start).floor_mod(steps_per_bar) < green.length)
  }

  timing = section.signal(crossing)
  if timing.is_green(:east_west, step) { return crossing.east_west }
  if timing.is_green(:north_south, step) { return crossing.north_south }
  none
}

// A signal that's retimed while it runs could swap its greens at once. It shows red both ways for a
// step first, as it does in every bar.
fn next_lights(lights: Lights, section: Section, step: Size) -> Lights {
  claim every crossing: Crossing {
    result[Int(crossing)]
      == next_light(lights[Int(crossing)], planned_green(section, crossing, step))
  }

  var next = lights
  for crossing in Crossing.all {
    next[Int(crossing)] = next_light(lights[Int(crossing)], planned_green(section, crossing, step))
  }

  next
}

fn next_light(shown: Street?, planned: Street?) -> Street? {
  if shown is none or shown == planned { planned } else { none }
}

fn is_red(lights: Lights, street: Street, at: Int) -> Bool {
  street.crossing_at(at) is some(crossing) and lights[Int(crossing)] != street
}

pub spec fn Traffic.shows_red(self, street: Street, at: Size) -> Bool {
  is_red(@lights, street, at)
}

fn drive(edit lane: Lane, lights: Lights, has_arrival: Bool, vehicle: Vehicle) {
  claim lane.street == old lane.street and obeys(lane, lights)
  claim keeps_its_cars(old lane, lane, has_arrival)
  claim keeps_moving(old lane, lane, lights)
  claim moves_a_lone_car(old lane, lane, lights, has_arrival)

  street = lane.street
  lane.advance(List.filled_by(street.length, at => is_red(lights, street, at)))
  if has_arrival { lane.arrive() }
  spec moved = lane.cells
  lane.admit(vehicle)
  prove every at in 0..street.length - 1 {
    moves_unless_held(street, old lane.cells, lane.cells, is_red(lights, street, at + 1), at)
  } by {
    room_depends_on_cells_ahead(street, moved, lane.cells, at + 2)
  }
}

// Every arrival is counted, and each car stays, moves on by one cell or leaves by the far end.
spec fn keeps_its_cars(before: Lane, after: Lane, has_arrival: Bool) -> Bool {
  arrived = before.waiting + before.entered + (if has_arrival { 1 } else { 0 })
  is_leaving = before.cells[before.cells.size - 1] is not none
  after.waiting + after.entered == arrived
    and after.exited == before.exited + (if is_leaving { 1 } else { 0 })
    and every at in 0..before.cells.size - 1 { stays_or_moves_on(before.cells, after.cells, at) }
}

// No car stands without a reason, and none waits beyond the map while the first cell is free.
spec fn keeps_moving(before: Lane, after: Lane, lights: Lights) -> Bool {
  street = before.street
  (after.waiting == 0 or after.cells[0] is not none) and every at in 0..street.length - 1 {
    moves_unless_held(street, before.cells, after.cells, is_red(lights, street, at + 1), at)
  }
}

// The lane's only car is in this cell. For a cell past the street's end, the lane is empty.
pub spec fn is_alone_at(lane: Lane, at: Int) -> Bool {
  lane.waiting == 0 and every i in 0..lane.cells.size { (lane.cells[i] is not none) == (i == at) }
}

// A car drives straight onto an empty street, and then only a red light stops it.
spec fn moves_a_lone_car(before: Lane, after: Lane, lights: Lights, has_arrival: Bool) -> Bool {
  if has_arrival { return not before.is_empty() or is_alone_at(after, 0) }
  every at in 0..before.cells.size {
    if is_alone_at(before, at) {
      is_alone_at(after, if is_red(lights, before.street, at + 1) { at } else { at + 1 })
    }
  }
}

// Every green that's showing is one that the section planned for the step just taken.
pub spec fn is_on_schedule(traffic: Traffic, section: Section) -> Bool {
  every crossing: Crossing { is_on_schedule_at(traffic, section, crossing) }
}

pub spec fn is_on_schedule_at(traffic: Traffic, section: Section, crossing: Crossing) -> Bool {
  shown = traffic.lights[Int(crossing)]
  shown is none or shown == planned_green(section, crossing, traffic.step - 1)
}

// From the second step after a change, the lights show just what the section says.
spec fn lights_follow(before: Traffic, after: Traffic, section: Section) -> Bool {
  is_on_schedule(after, section) and every crossing: Crossing {
    if is_on_schedule_at(before, section, crossing) {
      after.lights[Int(crossing)] == planned_green(section, crossing, before.step)
    }
  }
}

// Green never passes straight to the other street, even if the section has just been changed.
spec fn greens_are_parted(before: Traffic, after: Traffic) -> Bool {
  every crossing: Crossing {
    every street: Street {
      if before.is_green(crossing, street) {
        not after.is_green(crossing, crossing.other_street(street))
      }
    }
  }
}

// Takes one step, in which a car arrives on each of the streets in `arrivals`.
pub fn Traffic.advance_with(edit self, section: Section, arrivals: [Street]) {
  spec before = old self
  claim @step == before.step + 1
  claim every street: Street {
    keeps_its_cars(before.lane(street), @lane(street), arrivals.has(street))
  }

  claim every street: Street {
    moves_a_lone_car(before.lane(street), @lane(street), @lights, arrivals.has(street))
  }

  claim every street: Street { keeps_moving(before.lane(street), @lane(street), @lights) }
  claim lights_follow(before, self, section)
  claim greens_are_parted(before, self)

  @lights = next_lights(@lights, section, @step)
  for i in 0..street_count {
    street = Street.all[i]
    drive(edit @lanes[i], @lights, arrivals.has(street), section.stream(street).vehicle)
  }

  @step += 1
}

// Where cars come from: the section's regular streams, or just one car on one street.
pub type Demand = streams | lone_car(Street)

// An open street gets a car on its first step and after each interval. A lone car comes just once.
spec fn is_car_due(traffic: Traffic, section: Section, demand: Demand, street: Street) -> Bool {
  stream = section.stream(street)
  since_first = traffic.step - stream.first
  match demand {
    :streams => stream.is_open and since_first >= 0 and since_first % stream.interval == 0
    :lone_car(route) => street == route and traffic.lane(street).entered == 0
  }
}

// All that a step promises. Each function on the way from the page to `advance_with` claims it.
pub spec fn is_step(before: Traffic, after: Traffic, section: Section, demand: Demand) -> Bool {
  after.step == before.step + 1
    and lights_follow(before, after, section)
    and greens_are_parted(before, after)
    and every street: Street {
      has_arrival = is_car_due(before, section, demand, street)
      keeps_its_cars(before.lane(street), after.lane(street), has_arrival)
        and keeps_moving(before.lane(street), after.lane(street), after.lights)
        and moves_a_lone_car(before.lane(street), after.lane(street), after.lights, has_arrival)
    }
}

pub fn Traffic.advance(edit self, section: Section, demand: Demand = :streams) {
  claim is_step(old self, self, section, demand)

  arrivals: List<Street> = match demand {
    :streams => section.arrivals_on(@step)
    :lone_car(street) => if @lane(street).entered == 0 { [street] } else { [] }
  }

  @advance_with(section, arrivals)
}
