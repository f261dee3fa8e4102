// The groove that's being composed, and the part of it that's selected.
import ./groove { Green, Groove, Stream }
import ./music { Degree }
import ./presets { Preset }
import ./streets { Crossing, Street }
import ./wave

pub var groove: Groove = Preset.morning_commute.groove()

// The selected crossing is always on the selected route.
pub var route = Street.main
pub var crossing = Crossing.main_depot

tested claim @crossing.is_on(@route)

pub fn select_route(street: Street) {
  @route = street
  if not @crossing.is_on(street) { @crossing = street.crossings()[0] }
}

pub fn select_crossing(chosen: Crossing) {
  @crossing = chosen
  if not chosen.is_on(@route) { @route = chosen.east_west }
}

pub fn set_green(at: Crossing, green: Green) { @groove.set_green(at, @route, green) }
pub fn set_degree(degree: Degree) { @groove.degree(@crossing) = degree }
pub fn set_stream(stream: Stream) { @groove.stream(@route) = stream }
pub fn make_wave() { wave.make_wave(edit @groove, @route) }
