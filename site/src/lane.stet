// The cars on one street. At normal speed a car moves one cell in each step.
import ./streets { Street }
import ./vehicle { Vehicle }

must only panic explicitly

// A street numbers its cars in the order that they drive onto it.
pub data Car { number: Size, vehicle: Vehicle }

pub type Lane {
  pub readonly street: Street,
  pub readonly cells: List<Car?>,
  // These have arrived, but the queue reaches the edge of the map, so they wait beyond it.
  pub readonly waiting: Size = 0,
  pub readonly entered: Size = 0,
  pub readonly exited: Size = 0,
}
  claim @cells.size == @street.length
  // Every car that drove on is still here, or drove off the far end.
  claim @entered == @cells.count(cell => cell is not none) + @exited
  // Cars stay in the order that they drove on, so none overtakes, and none is in two cells.
  claim are_in_order(@cells, @entered)
  // A car that's in a crossing always has room to leave it.
  claim every at in 0..@cells.size { can_clear(@street, @cells, at) }

pub fn Lane.new(street: Street) -> Lane {
  claim result.street == street and result.is_empty()

  Lane { street, cells: List<Car?>.filled(street.length, none) }
}

pub fn Lane.is_empty(self) -> Bool { @waiting == 0 and @cells.all(cell => cell is none) }

pub fn is_crossing(street: Street, at: Int) -> Bool { street.crossing_at(at) is not none }

// Whether there's a gap between `from` and the next crossing, or no crossing left. A queue closes
// up all at once, so a gap anywhere in a block makes room at the back of it.
fn has_room(street: Street, cells: [Car?], from: Size) -> Bool {
  if from >= cells.size { return true }
  not is_crossing(street, from) and (cells[from] is none or has_room(street, cells, from + 1))
}

pub proof fn room_depends_on_cells_ahead(street: Street, a: [Car?], b: [Car?], from: Size) {
  require a.size == b.size and every at in from..a.size { a[at] == b[at] }
  claim has_room(street, a, from) == has_room(street, b, from)

  if from < a.size { room_depends_on_cells_ahead(street, a, b, from + 1) }
}

// Drivers here never block a crossing: they enter only on green, and only with room beyond it. So
// one street's queue can't hold up another, and the map can't lock solid.
fn may_enter(street: Street, cells: [Car?], is_red: [Bool], at: Size) -> Bool {
  require at < is_red.size

  not is_crossing(street, at) or (not is_red[at] and has_room(street, cells, at + 1))
}

// Moves each car that can move. `is_red` says which cells are crossings that show this street red.
pub fn Lane.advance(edit self, is_red: [Bool]) {
  require is_red.size == @cells.size
  spec before = old @cells
  claim @street == old @street and @waiting == old @waiting and @entered == old @entered

  // No car vanishes: short of the street's end, it stays where it is or moves on by one cell.
  claim every at in 0..@cells.size - 1 { stays_or_moves_on(before, @cells, at) }
  claim @exited == old @exited + (if before[before.size - 1] is none { 0 } else { 1 })
  claim every at in 0..@cells.size { came_lawfully(@street, before, @cells, is_red, at) }
  claim every at in 0..@cells.size - 1 { moves_if_clear(before, @cells, is_red, at) }
  claim every at in 0..@cells.size - 1 {
    moves_unless_held(@street, before, @cells, is_red[at + 1], at)
  }

  last = @cells.size - 1
  if @cells[last].take() is not none { @exited += 1 }
  for at in reverse 0..last {
    invariant @street == old @street and @cells.size == before.size
    invariant every i in 0..at { @cells[i] == before[i] }
    invariant @cells[at] is none or @cells[at] == before[at]
    invariant if has_room(@street, before, at) or is_crossing(@street, at) { @cells[at] is none }
    invariant every i in at..last { stays_or_moves_on(before, @cells, i) }
    invariant every i in at..last { moves_if_clear(before, @cells, is_red, i) }
    invariant every i in at..last { moves_unless_held(@street, before, @cells, is_red[i + 1], i) }
    invariant are_in_order(@cells, @entered)
    invariant every i in at..@cells.size { came_lawfully(@street, before, @cells, is_red, i) }
    invariant every i in at..@cells.size { can_clear(@street, @cells, i) }
    invariant @entered == @cells.count(cell => cell is not none) + @exited

    if @cells[at + 1] is none and may_enter(@street, @cells, is_red, at + 1) {
      spec unmoved = @cells
      @cells.swap(at, at + 1)
      prove every i in at + 1..@cells.size { can_clear(@street, @cells, i) } by {
        room_depends_on_cells_ahead(@street, unmoved, @cells, i + 1)
      }

      prove every i in at + 1..last {
        moves_unless_held(@street, before, @cells, is_red[i + 1], i)
      } by {
        room_depends_on_cells_ahead(@street, unmoved, @cells, i + 2)
      }
    }
  }
}

// A car arrives at the edge of the map, where it waits to be let on.
pub fn Lane.arrive(edit self) { @waiting += 1 }

// Lets the first waiting car onto the street, if the first cell is free.
pub fn Lane.admit(edit self, vehicle: Vehicle) {
  claim @waiting + @entered == old (@waiting + @entered)
  claim @waiting == 0 or @cells[0] is not none
  claim every at in 0..@cells.size {
    if at > 0 or (old @cells)[at] is not none { @cells[at] == (old @cells)[at] }
  }

  if @waiting == 0 or @cells[0] is not none { return }
  @cells[0] = Car { number: @entered, vehicle }
  @waiting -= 1
  @entered += 1
  prove every at in 0..@cells.size { can_clear(@street, @cells, at) } by {
    room_depends_on_cells_ahead(@street, old @cells, @cells, at + 1)
  }
}

spec fn can_clear(street: Street, cells: [Car?], at: Size) -> Bool {
  if cells[at] is not none and is_crossing(street, at) { has_room(street, cells, at + 1) }
}

spec fn are_in_order(cells: [Car?], entered: Int) -> Bool {
  every at in 0..cells.size {
    if cells[at] is some(car) {
      car.number < entered and every behind in 0..at {
        if cells[behind] is some(follower) { follower.number > car.number }
      }
    }
  }
}

pub spec fn stays_or_moves_on(before: [Car?], after: [Car?], at: Int) -> Bool {
  before[at] is none or after[at] == before[at] or after[at + 1] == before[at]
}

// A car came from the cell behind or stood still. In a crossing it has just come, and not on red.
pub spec fn came_lawfully(
  street: Street,
  before: [Car?],
  after: [Car?],
  is_red: [Bool],
  at: Size,
) -> Bool {
  has_moved = at > 0 and after[at] == before[at - 1]
  if after[at] is none { return true }
  if is_crossing(street, at) {
    has_moved and not is_red[at]
  } else {
    has_moved or (after[at] == before[at] and at < before.size - 1)
  }
}

// A car with no red light before it, and two empty cells ahead, doesn't stop.
pub spec fn moves_if_clear(before: [Car?], after: [Car?], is_red: [Bool], at: Int) -> Bool {
  is_clear = before[at + 1] is none and (at + 2 == before.size or before[at + 2] is none)
  has_left = after[at] is none or (at > 0 and after[at] == before[at - 1])
  if is_clear and not is_red[at + 1] { has_left and after[at + 1] == before[at] }
}

// A car stands only behind one that stands, at a red light, or before a full block. So a whole
// queue sets off at once.
pub spec fn moves_unless_held(
  street: Street,
  before: [Car?],
  after: [Car?],
  is_red_ahead: Bool,
  at: Size,
) -> Bool {
  if before[at] is none or after[at + 1] == before[at] { return true }
  if is_crossing(street, at + 1) {
    is_red_ahead or not has_room(street, after, at + 2)
  } else {
    before[at + 1] is not none and after[at + 1] == before[at + 1]
  }
}
