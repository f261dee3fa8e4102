test "a wave opens each light as the first car arrives" (any_groove: Groove) {
  var groove = copy any_groove
  groove.stream(:harbor).first = 3
  make_wave(edit groove, :harbor)

  // Harbor Road's lights are at cells 4, 15, 21 and 27.
  expect Street.harbor.crossings().map(it => Int(groove.green(it, :harbor).start)) == [7, 2, 8, 14]
}

test "a lone car rides the wave through the other streets' traffic" (
  any_groove: Groove,
  street: Street,
) {
  var groove = copy any_groove, town = Traffic.empty()
  groove.stream(street).is_open = false
  lateness = each(0, 1) * (shortest_green(groove, street) - 1)
  for _ in 0..32 + groove.stream(street).first + lateness { town.advance(groove) }
  expect lone_car_never_stops(edit groove, street, edit town)
  expect stop_count(lone_trip(groove, street)) == 0
}

test "a lone trip says when a real car crosses each light" (groove: Groove, street: Street) {
  var town = Traffic.empty(step: groove.stream(street).first), crossed = List<(Crossing, Int)>()
  town.advance_with(groove, [street])
  while not town.lane(street).is_empty() {
    town.advance_with(groove, [])
    for crossing in street.crossings() {
      if town.car_in(crossing, street) is not none { crossed.push((crossing, town.step - 1)) }
    }
  }

  expect crossed == lone_trip(groove, street).map(it => (it.crossing, it.due + it.wait))
}
