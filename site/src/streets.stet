// The map, as the traffic sees it: five one-way streets, each a row of cells that hold a car
// apiece, and the nine cells that two streets share. Where they're drawn is in geometry.stet.
import ./signal { Axis }

must only panic explicitly

pub type Cell = Int where 0 <= it < 64

pub table Street | title: Str     | short_title: Str | length: Cell {
  main           | "Main Street"  | "Main"           | 33
  harbor         | "Harbor Road"  | "Harbor"         | 36
  garden         | "Garden Lane"  | "Garden"         | 34
  depot          | "Depot Avenue" | "Depot"          | 20
  mill           | "Mill Way"     | "Mill"           | 20
}

pub table Crossing | east_west: Street | east_west_cell: Cell | north_south: Street
    | north_south_cell: Cell {
  main_depot    | :main   | 7  | :depot  | 4
  main_mill     | :main   | 13 | :mill   | 14
  main_garden   | :main   | 19 | :garden | 28
  main_harbor   | :main   | 25 | :harbor | 4
  harbor_depot  | :harbor | 27 | :depot  | 10
  harbor_mill   | :harbor | 21 | :mill   | 8
  harbor_garden | :harbor | 15 | :garden | 22
  garden_depot  | :garden | 7  | :depot  | 14
  garden_mill   | :garden | 13 | :mill   | 4
}

pub const street_count = 5
pub const crossing_count = 9

pub fn Crossing.title(self) -> Text { "{@east_west.short_title} & {@north_south.short_title}" }

pub fn Crossing.is_on(self, street: Street) -> Bool {
  street == @east_west or street == @north_south
}

pub fn Crossing.street_along(self, axis: Axis) -> Street {
  if axis == :east_west { @east_west } else { @north_south }
}

// The way that one of its two streets runs through it.
pub fn Crossing.axis_of(self, street: Street) -> Axis {
  if street == @east_west { :east_west } else { :north_south }
}

// How far it is along one of its two streets.
pub fn Crossing.cell_on(self, street: Street) -> Cell {
  if street == @east_west { @east_west_cell } else { @north_south_cell }
}

pub fn Crossing.other_street(self, street: Street) -> Street {
  @street_along(@axis_of(street).other())
}

pub fn Street.crossing_at(self, cell: Int) -> Crossing? {
  claim every crossing: Crossing {
    (result == crossing) == (crossing.is_on(self) and crossing.cell_on(self) == cell)
  }

  Crossing.all.first_where(crossing => crossing.is_on(self) and crossing.cell_on(self) == cell)
}

// Its crossings, in the order that a car meets them.
pub fn Street.crossings(self) -> List<Crossing> {
  Crossing.all
    .filter(crossing => crossing.is_on(self))
    .sorted_by(crossing => crossing.cell_on(self))
}

expect Street.all.size == street_count and Crossing.all.size == crossing_count
expect Street.harbor.crossings() == [:main_harbor, :harbor_garden, :harbor_mill, :harbor_depot]
