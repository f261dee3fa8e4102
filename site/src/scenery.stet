// What lies between the streets: buildings, a park and the harbor.
import random
import ./geometry { map_height, map_width }

data Building { x: F64, y: F64, columns: Int, floors: Int }

const window_spacing = 0.42
const wall = 0.16

fn building(x: F64, y: F64, columns: Int, floors: Int) -> Building {
  Building { x, y, columns, floors }
}

const buildings = [
  building(0.6, 1.4, 6, 2), building(3.8, 1.4, 4, 2), building(10.9, 0.5, 3, 6),
  building(14.6, 0.4, 4, 1), building(16.9, 0.4, 3, 6), building(20.6, 0.4, 4, 1),
  building(22.9, 0.5, 3, 5), building(29.2, 1.7, 5, 3), building(0.6, 5.8, 4, 7),
  building(3.0, 5.8, 6, 2), building(3.0, 7.4, 5, 4), building(8.7, 5.6, 6, 1),
  building(10.9, 6.8, 3, 5), building(15.2, 5.6, 5, 1), building(16.9, 6.8, 3, 5),
  building(21.2, 5.6, 5, 1), building(26.8, 5.7, 4, 4), building(29.2, 5.7, 5, 2),
  building(0.6, 11.6, 5, 1), building(3.4, 11.6, 6, 1), building(10.9, 11.7, 3, 3),
  building(8.7, 15.8, 3, 6), building(10.6, 16.3, 4, 4), building(15.2, 15.8, 6, 2),
]

const trees: List<(F64, F64, F64)> = [
  (1.1, 16.3, 0.45), (1.9, 17.7, 0.6), (2.9, 16.4, 0.55), (4.1, 17.8, 0.45), (4.7, 16.5, 0.5),
  (5.7, 17.6, 0.55), (17.3, 11.9, 0.42), (17.3, 12.9, 0.32), (23.4, 7.2, 0.45), (24.1, 7.9, 0.32),
  (23.2, 8.6, 0.38), (21.6, 12.2, 0.5), (22.8, 11.9, 0.36), (20.9, 13.4, 0.4), (19.1, 16.0, 0.45),
  (27.2, 8.9, 0.45), (28.3, 8.5, 0.34),
]

const shore = "M20 {map_height}C20.6 15.4 22 14 25 12.6S28.6 9.4 {map_width} 8.4"

pub view Scenery() {
  <Harbor/>
  <rect class="lawn" x="0.4" y="15.6" width="6" height="3" rx="0.7"/>
  for i, (x, y, radius) in trees key i {
    <circle class="tree" cx={x} cy={y} r={radius}/>
    <circle class="crown" cx={x - 0.2 * radius} cy={y - 0.2 * radius} r={0.55 * radius}/>
  }
  for i, house in buildings key i {
    <g transform="translate({house.x} {house.y})">
      <rect class="walls" width={span(house.columns)} height={span(house.floors)} rx="0.12"/>
      <path class="windows" d={windows(house, i, 1.0)}/>
      <path class="windows lit" d={windows(house, i, 0.22)}/>
    </g>
  }
}

fn span(count: Int) -> F64 { F64(count) * window_spacing + 2.0 * wall }

// A path through this share of the building's windows. The seed picks the same ones every time.
fn windows(house: Building, seed: Int, share: F64) -> Text {
  var dice = random.new(seed), path = ""
  for floor in 0..house.floors {
    for column in 0..house.columns {
      if not dice.chance(share) { continue }
      (x, y) =
        (wall + (F64(column) + 0.5) * window_spacing, wall + (F64(floor) + 0.5) * window_spacing)
      path += "M{x.to_fixed(2)} {y.to_fixed(2)}m-.09 -.1h.18v.2h-.18z"
    }
  }

  path
}

view Harbor() {
  <path class="water" d="{shore}V{map_height}Z"/>
  <path class="shore" d={shore}/>
  <path class="pier" d="M24.6 12.7l1.3 2.5M27.3 11l1.8 2"/>
  for i, (x, y) in [(22.6, 17.4), (27.0, 17.9), (29.6, 14.6), (30.0, 11.2), (23.4, 15.4)] key i {
    <path class="swell" d="M{x} {y}q.2 -.2 .4 0t.4 0t.4 0"/>
  }
  <g transform="translate(26.3 14.2) rotate(62)"><Boat/></g>
  <g transform="translate(28 13) rotate(48)"><Boat/></g>
  <g transform="translate(29.7 16.7) rotate(-20)"><Boat/></g>
}

view Boat() {
  <path class="hull" d="M-.7 -.26H.2Q.6 -.24 .85 0Q.6 .24 .2 .26H-.7Z"/>
  <rect class="windows lit" x="-0.35" y="-0.13" width="0.45" height="0.26" rx="0.05"/>
}
