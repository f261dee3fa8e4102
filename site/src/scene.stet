// Where each car is drawn while a step plays out.
import ./geometry { Pose, pose_on }
import ./streets { Street }
import ./traffic { Traffic }
import ./vehicle { Vehicle }

pub data Movement { street: Street, number: Int, vehicle: Vehicle, to_cell: Int, is_standing: Bool }

// What each car does in the step from `before` to `after`. A street's last cell is off the map, so
// a car that leaves has already gone from sight.
pub fn movements(before: Traffic, after: Traffic) -> List<Movement> {
  var found = List<Movement>()
  for street in Street.all {
    for at, cell in after.lane(street).cells {
      car = cell else continue
      is_standing = before.lane(street).cells[at] == car
      found.push(Movement {
        street,
        number: car.number,
        vehicle: car.vehicle,
        to_cell: at,
        is_standing,
      })
    }
  }

  found
}

// `progress` goes from 0 to 1 over the step.
pub fn Movement.pose(self, progress: F64) -> Pose {
  pose_on(@street, F64(@to_cell) - (if @is_standing { 0.0 } else { 1.0 - progress }))
}
