import ./geometry { pose_on }
import ./presets { Preset }
import ./section { Green, Stream }

test "a queue of hundreds loses no car, and all get through once the lights allow" {
  street = Street.all[each(0..5)]
  var jammed = Preset.rush_hour.groove()
  jammed.sections[0].stream(street) = Stream { vehicle: :taxi, interval: 2 }
  jammed.sections[0].set_green(street.crossings()[0], street, Green { start: 0, length: 1 })

  var show = Performance(jammed)
  while show.traffic.step < 1000 { _ = show.advance(jammed.sections[0], jammed.key) }
  queue = copy show.traffic.lane(street)
  expect queue.waiting > 400
  expect queue.waiting + show.movements.count(car => car.street == street) + queue.exited == 500

  jammed.sections[0].stream(street).is_open = false
  for crossing in street.crossings() {
    jammed.sections[0].set_green(crossing, street, Green { start: 0, length: 13 })
  }

  for _ in 0..1000 { _ = show.advance(jammed.sections[0], jammed.key) }
  expect show.traffic.lane(street).is_empty() and show.traffic.lane(street).exited == 500
}

test "no car jumps: each is drawn setting off from where the step before left it" (
  grooves: [Groove; 3],
) {
  var show = Performance(grooves[0])
  for step in 0..21 {
    earlier = copy show.movements
    _ = show.advance(grooves[step / 7].sections[0], grooves[step / 7].key)
    for car in show.movements {
      same = earlier.first_where(it => it.street == car.street and it.number == car.number)
      expect car.pose(0.0) == (same?.pose(1.0) else pose_on(car.street, -1.0))
    }
  }
}

test "the score stays the same all through a page, and is what that page plays" (groove: Groove) {
  var show = Performance(groove), played = List<Note>()
  first_page = show.page(groove)
  while show.step() < 128 {
    played.append(show.advance(groove.sections[0], groove.key))
    if show.step() is 64 | 65 | 100 | 127 | 128 { expect show.page(groove) == first_page }
  }

  played.append(show.advance(groove.sections[0], groove.key))
  second_page = show.page(groove)
  while show.step() < 191 { played.append(show.advance(groove.sections[0], groove.key)) }
  expect played == first_page + second_page
}
