// Where each car is drawn while a step plays out.
import ./geometry { Pose, pose_on }
import ./streets { Street, street_count }
import ./traffic { Traffic }
import ./vehicle { Vehicle }

must only panic explicitly

pub data Movement { street: Street, number: Int, vehicle: Vehicle, to_cell: Int, is_standing: Bool }

// The picture has each car on the streets just once, in its own cell, and has no other.
pub spec fn is_picture_of(cars: [Movement], traffic: Traffic) -> Bool {
  is_drawn_up_to(cars, traffic, street_count, 0)
}

// The same, for the streets before number `streets` and the first `cells` cells of that one.
spec fn is_drawn_up_to(cars: [Movement], traffic: Traffic, streets: Int, cells: Int) -> Bool {
  has_every_car = every street: Street {
    every at in 0..street.length {
      is_reached = Int(street) < streets or (Int(street) == streets and at < cells)
      cars.count(car => car.street == street and car.to_cell == at)
        == Int(is_reached and traffic.lane(street).cells[at] is not none)
    }
  }

  has_every_car and every car in cars { is_on_its_street(car, traffic) }
}

spec fn is_on_its_street(drawn: Movement, traffic: Traffic) -> Bool {
  0 <= drawn.to_cell < drawn.street.length
    and traffic.lane(drawn.street).cells[drawn.to_cell] is some(car)
    and car.number == drawn.number
    and car.vehicle == drawn.vehicle
}

// What each car does in the step from `before` to `after`. A street's last cell is off the map, so
// a car that leaves has already gone from sight.
pub fn movements(before: Traffic, after: Traffic) -> List<Movement> {
  claim is_picture_of(result, after)

  var found = List<Movement>()
  for done, street in Street.all {
    invariant is_drawn_up_to(found, after, done, 0)

    for at, cell in after.lane(street).cells {
      invariant is_drawn_up_to(found, after, done, at)

      car = cell else continue
      is_standing = before.lane(street).cells[at] == car
      found.push(Movement {
        street,
        number: car.number,
        vehicle: car.vehicle,
        to_cell: at,
        is_standing,
      })
    }
  }

  found
}

// `progress` goes from 0 to 1 over the step.
pub fn Movement.pose(self, progress: F64) -> Pose {
  pose_on(@street, F64(@to_cell) - (if @is_standing { 0.0 } else { 1.0 - progress }))
}
