// Depot Avenue has 20 cells, and its crossings are at 4, 10 and 14.
fn drive(edit lane: Lane, steps: Int, red_at: [Int]) {
  for _ in 0..steps {
    lane.advance(List.filled_by(20, at => red_at.has(at)))
    lane.admit(:bus)
  }
}

fn with_arrivals(count: Int) -> Lane {
  var lane = Lane(:depot)
  for _ in 0..count { lane.arrive() }
  lane
}

// Each car is drawn as the last digit of its number.
fn picture(lane: Lane) -> Text {
  lane.cells.map(cell => if cell is some(car) { "{car.number % 10}" } else { "." }).join("")
}

test "a red light gathers a queue, and a green lets it go at one car a step" {
  var lane = with_arrivals(3)
  drive(edit lane, 20, [10])
  expect picture(lane) == ".......210.........."
  drive(edit lane, 1, [])
  expect picture(lane) == "........210........."
  drive(edit lane, 2, [])
  expect picture(lane) == "..........210......."
}

test "cars that don't fit wait beyond the edge, and all get through in the end" {
  var lane = with_arrivals(7)
  drive(edit lane, 20, [4])
  expect picture(lane) == "3210................" and lane.waiting == 3
  drive(edit lane, 30, [])
  expect lane.is_empty() and lane.exited == 7
}

test "a car waits at a green light if the block beyond it is full" {
  var lane = with_arrivals(5)
  drive(edit lane, 30, [14])
  expect picture(lane) == "........43.210......"
}
