import ./listening { tune_of }
import ./presets { Preset }
import ./section { Green }
import ./songs { two_sections }
import ./wave { make_wave }

// The first bar of one street, with each note drawn as the number of its light along the street.
fn first_bar(groove: Groove, street: Street) -> Text {
  notes =
    forecast(warmed_up(groove), groove, lead_in_steps + 16).filter(note => note.street == street)
  var bar = ""
  for step in lead_in_steps..lead_in_steps + 16 {
    light = street.crossings()
      .find_where(it => notes.any(note => note.step == step and note.crossing == it))
    bar.add(if light is some(index) { "{index + 1}" } else { "." })
  }

  bar
}

test "a green wave turns Main Street's stutters into even eighth notes" {
  var groove = Preset.morning_commute.groove()
  expect first_bar(groove, :main) == "1.1.44..33..22.."
  make_wave(edit groove.sections[0], :main)
  expect first_bar(groove, :main) == "2.1.4.3.2.1.4.3."
}

test "a steady stream leaves short greens as quick runs" {
  expect first_bar(Preset.rush_hour.groove(), :main) == "1111444433332222"
}

test "a bus plays its crossing two octaves down, and only the last of a run rings on" {
  groove = Preset.morning_commute.groove()
  notes =
    forecast(warmed_up(groove), groove, lead_in_steps + 2).filter(note => note.street == :depot)
  expect notes.map(note => (note.step, note.vehicle, note.pitch, note.is_clipped))
    == [(lead_in_steps, :bus, 33, true), (lead_in_steps + 1, :bus, 33, false)]
}

test "a note with a car right behind it is cut short, even if that car then has to stop" {
  // Eight cars come in a bar, and the light lets two through.
  var groove = Preset.morning_commute.groove()
  groove.sections[0].stream(:main).interval = 2
  groove.sections[0].set_green(:main_depot, :main, Green { start: 0, length: 2 })
  notes = forecast(warmed_up(groove), groove, lead_in_steps + 16)
    .filter(note => note.street == :main and note.crossing == :main_depot)
  expect notes.map(note => (note.step, note.is_clipped))
    == [(lead_in_steps, true), (lead_in_steps + 1, true)]
}

test "no preset jams" {
  groove = Preset.all[each(0..5)].groove()
  var town = Traffic.empty()
  for _ in 0..800 { town.advance(groove.sections[0]) }
  expect town.lanes.all(lane => lane.waiting == 0)
}

test "at a section's bar line, a green that changes streets has a step of red both ways" {
  var song = two_sections()
  song.sections[1].set_green(:main_harbor, :main, Green { start: 0, length: 9 })
  crossers = forecast(warmed_up(song), song, lead_in_steps + 35)
    .filter(note => note.crossing == :main_harbor and note.step >= lead_in_steps + 30)
  expect crossers.map(note => (note.step - lead_in_steps, note.vehicle))
    == [(30, :van), (31, :van), (33, :taxi), (34, :taxi)]

  town = warmed_up(song, steps: lead_in_steps + 33)
  expect not town.is_green(:main_harbor, :main) and not town.is_green(:main_harbor, :harbor)
}

test "a street that's closed for a section sounds on into it, and comes back late" {
  var song = two_sections()
  song.sections[1].stream(:mill).is_open = false
  notes = forecast(warmed_up(song), song, lead_in_steps + 80)
    .filter(note => note.step >= lead_in_steps + 32)
  expect tune_of(notes, :mill) == "32:A1 36:E3 38:A2 42:A2 72:A1 76:E3"
}
