import ./groove { Green, Stream }
import ./presets { Preset }

test "a queue of hundreds loses no car, and all get through once the lights allow" {
  street = Street.all[each(0..5)]
  var jammed = Preset.rush_hour.groove()
  jammed.stream(street) = Stream { vehicle: :taxi, interval: 2 }
  jammed.set_green(street.crossings()[0], street, Green { start: 0, length: 1 })

  var show = Performance(jammed)
  while show.traffic.step < 1000 { _ = show.advance(jammed) }
  queue = copy show.traffic.lane(street)
  expect queue.waiting > 400
  expect queue.waiting + show.movements.count(car => car.street == street) + queue.exited == 500

  jammed.stream(street).is_open = false
  for crossing in street.crossings() {
    jammed.set_green(crossing, street, Green { start: 0, length: 13 })
  }

  for _ in 0..1000 { _ = show.advance(jammed) }
  expect show.traffic.lane(street).is_empty() and show.traffic.lane(street).exited == 500
}
