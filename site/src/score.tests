import ./presets { Preset }
import ./section { Green }
import ./wave { make_wave }

// The first bar of one street, with each note drawn as the number of its light along the street.
fn first_bar(groove: Groove, street: Street) -> Text {
  notes = forecast(warmed_up(groove), groove, 80).filter(note => note.street == street)
  var bar = ""
  for step in 64..80 {
    light = street.crossings()
      .find_where(it => notes.any(note => note.step == step and note.crossing == it))
    bar.add(if light is some(index) { "{index + 1}" } else { "." })
  }

  bar
}

test "a green wave turns Main Street's stutters into even eighth notes" {
  var groove = Preset.morning_commute.groove()
  expect first_bar(groove, :main) == "1.1.44..33..22.."
  make_wave(edit groove.sections[0], :main)
  expect first_bar(groove, :main) == "2.1.4.3.2.1.4.3."
}

test "a steady stream leaves short greens as quick runs" {
  expect first_bar(Preset.rush_hour.groove(), :main) == "1111444433332222"
}

test "a bus plays its crossing two octaves down, and only the last of a run rings on" {
  groove = Preset.morning_commute.groove()
  notes = forecast(warmed_up(groove), groove, 66).filter(note => note.street == :depot)
  expect notes.map(note => (note.step, note.vehicle, note.pitch, note.is_clipped))
    == [(64, :bus, 33, true), (65, :bus, 33, false)]
}

test "a note with a car right behind it is cut short, even if that car then has to stop" {
  // Eight cars come in a bar, and the light lets two through.
  var groove = Preset.morning_commute.groove()
  groove.sections[0].stream(:main).interval = 2
  groove.sections[0].set_green(:main_depot, :main, Green { start: 0, length: 2 })
  notes = forecast(warmed_up(groove), groove, 80)
    .filter(note => note.street == :main and note.crossing == :main_depot)
  expect notes.map(note => (note.step, note.is_clipped)) == [(64, true), (65, true)]
}

test "no preset jams" {
  groove = Preset.all[each(0..5)].groove()
  var town = Traffic.empty()
  for _ in 0..800 { town.advance(groove.sections[0]) }
  expect town.lanes.all(lane => lane.waiting == 0)
}
