test "a wave opens each light as the first car arrives" (any_section: Section) {
  var section = copy any_section
  section.stream(:harbor).first = 3
  for crossing in Street.harbor.crossings() { section.is_pinned(crossing) = false }
  make_wave(edit section, :harbor)

  // Harbor Road's lights are at cells 4, 15, 21 and 27.
  expect Street.harbor.crossings().map(it => Int(section.green(it, :harbor).start)) == [7, 2, 8, 14]
}

test "a lone car rides the wave through the other streets' traffic" (
  any_section: Section,
  street: Street,
) {
  var section = copy any_section, town = Traffic.empty()
  section.stream(street).is_open = false
  for crossing in pins_in_the_way(section, street) { section.is_pinned(crossing) = false }
  lateness = each(0, 1) * (shortest_green(section, street) - 1)
  for _ in 0..32 + section.stream(street).first + lateness { town.advance(section) }
  expect lone_car_never_stops(edit section, street, edit town)
  expect stop_count(lone_trip(section, street)) == 0
}

test "a lone trip says when a real car crosses each light" (section: Section, street: Street) {
  var town = Traffic.empty(step: section.stream(street).first), crossed = List<(Crossing, Int)>()
  town.advance_with(section, [street])
  while not town.lane(street).is_empty() {
    town.advance_with(section, [])
    for crossing in street.crossings() {
      if town.car_in(crossing, street) is not none { crossed.push((crossing, town.step - 1)) }
    }
  }

  expect crossed == lone_trip(section, street).map(it => (it.crossing, it.due + it.wait))
}

test "a wave is made whole if that moves no pinned light, and otherwise not at all" (
  any_section: Section,
  street: Street,
) {
  var waved = Section { ..any_section, pins: [false; 9] }
  make_wave(edit waved, street)
  waved.pins = any_section.pins

  // Few generated lights would be on the wave already.
  var before = copy any_section
  for crossing in street.crossings()[..each(0, 2, 3)] {
    if before.is_pinned(crossing) { before.signals[Int(crossing)] = waved.signal(crossing) }
  }

  moved =
    street.crossings().filter(it => before.is_pinned(it) and before.signal(it) != waved.signal(it))
  var after = copy before
  make_wave(edit after, street)
  expect after == (if moved.is_empty() { waved } else { before })
  expect pins_in_the_way(before, street) == moved
}
