import ./groove { Green }

// A slow model, which follows one car at a time along the whole street. It gives the step on which
// each car reaches each cell, and last the step on which it leaves.
fn timetable(groove: Groove, street: Street, cars: Int) -> List<List<Int>> {
  stream = groove.stream(street)
  var times = List<List<Int>>()
  for car in 0..cars {
    var reached = List<Int>(), step = stream.first + car * stream.interval
    for cell in 0..=street.length {
      if car > 0 and cell < street.length { step = max(step, times[car - 1][cell + 1]) }
      while not model_lets_in(groove, street, times, cell, step) { step += 1 }
      reached.push(step)
      step += 1
    }

    times.push(reached)
  }

  times
}

fn model_lets_in(groove: Groove, street: Street, ahead: [List<Int>], cell: Int, step: Int) -> Bool {
  crossing = street.crossings().first_where(it => it.cell_on(street) == cell) else return true
  green = groove.green(crossing, street)
  if (step + 16 - green.start) % 16 >= green.length { return false }
  next = street.crossings().first_where(it => it.cell_on(street) > cell) else return true
  block_end = next.cell_on(street)
  ahead.count(reached => reached[block_end] > step) < block_end - cell - 1
}

test "every car is where the slow model puts it" (groove: Groove, street: Street) {
  times = timetable(groove, street, if groove.stream(street).is_open { 40 } else { 0 })
  var traffic = Traffic.empty()
  for step in 0..80 {
    traffic.advance(groove)
    kind = groove.stream(street).vehicle
    expect traffic.lane(street).cells.all(cell => cell is none or cell?.vehicle == kind)
    found = traffic.lane(street).cells.map(cell => cell.map(car => Int(car.number)))
    expect found == List.filled_by(
      street.length,
      at => times.find_where(reached => reached[at] <= step < reached[at + 1]),
    )
  }
}

test "retiming the lights in mid-traffic loses no car and keeps their order" (
  grooves: [Groove; 6],
  street: Street,
) {
  var traffic = Traffic.empty(), arrived = 0
  for step in 0..66 {
    groove = grooves[step / 11]
    if groove.stream(street).arrives_on(step) { arrived += 1 }
    traffic.advance(groove)

    cars = traffic.lane(street)
    numbers = cars.cells.filter_map(cell => cell?.number).reversed()
    expect numbers == List.filled_by(arrived - cars.waiting - cars.exited, i => cars.exited + i)
  }
}

test "a light that's swapped while green shows red both ways first" (any_groove: Groove) {
  var groove = copy any_groove, traffic = Traffic.empty()
  groove.set_green(:main_mill, :main, Green { start: 0, length: 7 })
  traffic.advance(groove)
  expect traffic.is_green(:main_mill, :main)

  groove.set_green(:main_mill, :mill, Green { start: 0, length: 7 })
  traffic.advance(groove)
  expect not traffic.is_green(:main_mill, :main) and not traffic.is_green(:main_mill, :mill)
  traffic.advance(groove)
  expect traffic.is_green(:main_mill, :mill)
}
