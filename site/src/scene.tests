import math { pi }
import ./geometry { car_length, car_width, center_of, map_height, map_width }
import ./section { Section }
import ./streets { Crossing }

test "the two streets of a crossing meet there at a right angle" {
  for crossing in Crossing.all {
    across = center_of(crossing)
    down = pose_on(crossing.north_south, F64(crossing.north_south_cell))
    expect (across.x - down.x).abs() < 0.001 and (across.y - down.y).abs() < 0.001
    expect (across.heading == 0.0 or across.heading == 180.0) and down.heading.abs() == 90.0
  }
}

// The proofs take the table of crossings as given, so a crossing that it left out would have no
// light.
test "cars in any two cells of the map are apart, unless those cells are a listed crossing" {
  cells = Street.all.flat_map(street => List.filled_by(street.length, at => (street, at)))
  for i, (street, at) in cells {
    for (other, other_at) in cells[..i] {
      is_shared =
        street.crossing_at(at) is some(crossing) and other.crossing_at(other_at) == crossing
      expect are_apart(pose_on(street, F64(at)), pose_on(other, F64(other_at))) != is_shared
    }
  }
}

test "cars come and go out of sight" {
  for street in Street.all {
    for distance in [-1.0, F64(street.length - 1)] {
      expect corners(pose_on(street, distance))
        .all(it => not (0.0 < it.x < map_width and 0.0 < it.y < map_height))
    }
  }
}

fn corners(car: Pose) -> List<Pose> {
  (front, side) = (car_length / 2.0, car_width / 2.0)
  [
    car.moved(front, side),
    car.moved(front, -side),
    car.moved(-front, side),
    car.moved(-front, -side),
  ]
}

// Whether all of `other` lies beyond one of the four sides of `car`.
fn is_beyond_a_side(car: Pose, other: Pose) -> Bool {
  [0.0, 90.0, 180.0, 270.0].any(turn => {
    angle = (car.heading + turn) * pi / 180.0
    reach = (if turn == 0.0 or turn == 180.0 { car_length } else { car_width }) / 2.0
    corners(other).all(it => (it.x - car.x) * angle.cos() + (it.y - car.y) * angle.sin() > reach)
  })
}

fn are_apart(a: Pose, b: Pose) -> Bool {
  (a.x - b.x).abs() > 1.0
    or (a.y - b.y).abs() > 1.0
    or is_beyond_a_side(a, b)
    or is_beyond_a_side(b, a)
}

test "no two cars touch as they're drawn, even while the lights are retimed" (
  sections: [Section; 6],
) {
  var town = Traffic.empty()
  for step in 0..42 {
    before = copy town
    town.advance(sections[step / 7])
    poses = movements(before, town).map(it => it.pose(F64(step % 4 + 1) / 4.0))
    for i, pose in poses { expect poses[..i].all(other => are_apart(pose, other)) }
  }
}
