// The part of the open groove that's being worked on. Selecting anything ends a drag's step.
import ./history
import ./streets { Crossing, Street }
import ./studio

// The selected section, and its place.
pub var place: Size = 0
pub live section = studio.groove.sections[@place]

tested claim @place < studio.groove.sections.size

pub fn select_section(chosen: Size) {
  history.settle()
  @place = chosen
}

// The selected crossing is always on the selected route.
pub var route = Street.main
pub var crossing = Crossing.main_depot

tested claim @crossing.is_on(@route)

pub fn select_route(street: Street) {
  history.settle()
  @route = street
  if not @crossing.is_on(street) { @crossing = street.crossings()[0] }
}

pub fn select_crossing(chosen: Crossing) {
  history.settle()
  @crossing = chosen
  if not chosen.is_on(@route) { @route = chosen.east_west }
}
