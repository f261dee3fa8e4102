// Where the streets lie in the picture. A cell is one unit long, and y grows southward.
import math { pi }
import ./streets { Crossing, Street }

pub const map_width = 32.0
pub const map_height = 19.0
pub const car_length = 0.84
pub const car_width = 0.52

// A quarter circle of radius 2 is very nearly three cells long, so cars keep their speed round it.
const bend_radius = 2.0
const bend_cells = 3.0

// `heading` is in degrees, clockwise from east.
pub data Pose { x: F64, y: F64, heading: F64 }

// The bend begins at cell `from`. `turn` is 1 for a right turn, and -1 for a left.
data Bend { from: F64, turn: F64 }

table entrance(street: Street) -> Pose {
  :main   => Pose { x: 0.5, y: 4.5, heading: 0.0 }
  :harbor => Pose { x: 25.5, y: 0.5, heading: 90.0 }
  :garden => Pose { x: 0.5, y: 14.5, heading: 0.0 }
  :depot  => Pose { x: 7.5, y: 0.5, heading: 90.0 }
  :mill   => Pose { x: 13.5, y: 18.5, heading: -90.0 }
}

table bend_of(street: Street) -> Bend? {
  :harbor => Bend { from: 8.0, turn: 1.0 }
  :garden => Bend { from: 17.0, turn: -1.0 }
  else    => none
}

pub fn Pose.moved(self, forward: F64, right: F64) -> Pose {
  angle = @heading * pi / 180.0
  Pose {
    x: @x + forward * angle.cos() - right * angle.sin(),
    y: @y + forward * angle.sin() + right * angle.cos(),
    heading: @heading,
  }
}

// The SVG transform that brings here something drawn at the origin, facing east.
pub fn Pose.transform(self) -> Text {
  "translate({@x.to_fixed(2)} {@y.to_fixed(2)}) rotate({@heading.to_fixed(0)})"
}

// The point that's `distance` cells along the street, which may be between cells or off the map.
pub fn pose_on(street: Street, distance: F64) -> Pose {
  bend = bend_of(street) else return entrance(street).moved(distance, 0.0)
  share = ((distance - bend.from) / bend_cells).clamp(0.0, 1.0)
  angle = share * pi / 2.0
  var pose = entrance(street).moved(
    min(distance, bend.from) + bend_radius * angle.sin(),
    bend.turn * bend_radius * (1.0 - angle.cos()),
  )
  pose.heading += bend.turn * 90.0 * share
  pose.moved(max(distance - bend.from - bend_cells, 0.0), 0.0)
}

pub fn center_of(crossing: Crossing) -> Pose {
  pose_on(crossing.east_west, F64(crossing.east_west_cell))
}

pub const line_start = -1.5

// The street's middle line as an SVG path, from `line_start`. It's two cells longer than the
// street.
pub fn middle_line(street: Street) -> Text {
  points = List.filled_by(4 * (street.length + 2) + 1, i => {
    pose = pose_on(street, line_start + F64(i) / 4.0)
    "{pose.x.to_fixed(2)} {pose.y.to_fixed(2)}"
  })

  "M" + points.join("L")
}
