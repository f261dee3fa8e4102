import ./section { Green }

// A slow model, which follows one car at a time along the whole street. It gives the step on which
// each car reaches each cell, and last the step on which it leaves.
fn timetable(section: Section, street: Street, cars: Int) -> List<List<Int>> {
  stream = section.stream(street)
  var times = List<List<Int>>()
  for car in 0..cars {
    var reached = List<Int>(), step = stream.first + car * stream.interval
    for cell in 0..=street.length {
      if car > 0 and cell < street.length { step = max(step, times[car - 1][cell + 1]) }
      while not model_lets_in(section, street, times, cell, step) { step += 1 }
      reached.push(step)
      step += 1
    }

    times.push(reached)
  }

  times
}

fn model_lets_in(
  section: Section,
  street: Street,
  ahead: [List<Int>],
  cell: Int,
  step: Int,
) -> Bool {
  crossing = street.crossings().first_where(it => it.cell_on(street) == cell) else return true
  green = section.green(crossing, street)
  if (step + 16 - green.start) % 16 >= green.length { return false }
  next = street.crossings().first_where(it => it.cell_on(street) > cell) else return true
  block_end = next.cell_on(street)
  ahead.count(reached => reached[block_end] > step) < block_end - cell - 1
}

test "every car is where the slow model puts it" (section: Section, street: Street) {
  times = timetable(section, street, if section.stream(street).is_open { 40 } else { 0 })
  var traffic = Traffic.empty()
  for step in 0..80 {
    traffic.advance(section)
    kind = section.stream(street).vehicle
    expect traffic.lane(street).cells.all(cell => cell is none or cell?.vehicle == kind)
    found = traffic.lane(street).cells.map(cell => cell.map(car => Int(car.number)))
    expect found == List.filled_by(
      street.length,
      at => times.find_where(reached => reached[at] <= step < reached[at + 1]),
    )
  }
}

test "retiming the lights in mid-traffic loses no car and keeps their order" (
  sections: [Section; 6],
  street: Street,
) {
  var traffic = Traffic.empty(), arrived = 0
  for step in 0..66 {
    section = sections[step / 11]
    if section.stream(street).arrives_on(step) { arrived += 1 }
    traffic.advance(section)

    cars = traffic.lane(street)
    numbers = cars.cells.filter_map(cell => cell?.number).reversed()
    expect numbers == List.filled_by(arrived - cars.waiting - cars.exited, i => cars.exited + i)
  }
}

test "a light that's swapped while green shows red both ways first" (any_section: Section) {
  var section = copy any_section, traffic = Traffic.empty()
  section.is_pinned(:main_mill) = false
  section.set_green(:main_mill, :main, Green { start: 0, length: 7 })
  traffic.advance(section)
  expect traffic.is_green(:main_mill, :main)

  section.set_green(:main_mill, :mill, Green { start: 0, length: 7 })
  traffic.advance(section)
  expect not traffic.is_green(:main_mill, :main) and not traffic.is_green(:main_mill, :mill)
  traffic.advance(section)
  expect traffic.is_green(:main_mill, :mill)
}
