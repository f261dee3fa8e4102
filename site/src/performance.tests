import ./geometry { pose_on }
import ./presets { Preset }
import ./section { Green, Stream }
import ./songs { without_pins }

test "a queue of hundreds loses no car, and all get through once the lights allow" {
  street = Street.all[each(0..5)]
  var jammed = Preset.rush_hour.groove()
  jammed.sections[0].stream(street) = Stream { vehicle: :taxi, interval: 2 }
  jammed.sections[0].set_green(street.crossings()[0], street, Green { start: 0, length: 1 })

  var show = Performance(jammed)
  while show.traffic.step < 1000 { _ = show.advance(jammed) }
  queue = copy show.traffic.lane(street)
  expect queue.waiting > 400
  expect queue.waiting + show.movements.count(car => car.street == street) + queue.exited == 500

  jammed.sections[0].stream(street).is_open = false
  for crossing in street.crossings() {
    jammed.sections[0].set_green(crossing, street, Green { start: 0, length: 13 })
  }

  for _ in 0..1000 { _ = show.advance(jammed) }
  expect show.traffic.lane(street).is_empty() and show.traffic.lane(street).exited == 500
}

test "no car jumps: each is drawn setting off from where the step before left it" (
  grooves: [Groove; 3],
) {
  var show = Performance(grooves[0])
  for step in 0..21 {
    earlier = copy show.movements
    _ = show.advance(grooves[step / 7])
    for car in show.movements {
      same = earlier.first_where(it => it.street == car.street and it.number == car.number)
      expect car.pose(0.0) == (same?.pose(1.0) else pose_on(car.street, -1.0))
    }
  }
}

test "the score stays the same all through a page, and is what that page plays" (groove: Groove) {
  var show = Performance(groove), played = List<Note>()
  first_page = show.page(groove)
  while show.step() < lead_in_steps + steps_per_page {
    played.append(show.advance(groove))
    if [0, 1, 36, steps_per_page - 1, steps_per_page].has(show.step() - lead_in_steps) {
      expect show.page(groove) == first_page
    }
  }

  played.append(show.advance(groove))
  second_page = show.page(groove)
  while show.step() < lead_in_steps + 2 * steps_per_page - 1 { played.append(show.advance(groove)) }
  expect played == first_page + second_page
}

// A slow model, which writes the song out bar by bar. It gives the notes from bar 1 to step `end`.
// It has its own four unheard bars, so that a slip in the song's clock can't change it too.
fn written_out(groove: Groove, end: Int) -> List<Note> {
  var bars = List.filled(4, groove.sections[0]), town = Traffic.empty(), notes = List<Note>()
  while 16 * bars.size < end {
    for section in groove.sections { bars.append(List.filled(section.bars, section)) }
  }

  for step in 0..end {
    town.advance(bars[step / 16])
    if step / 16 >= 4 {
      notes.append(score.notes_of(town, bars[step / 16], groove.key))
    }
  }

  notes
}

// Long sections would only make these tests slow.
fn shortened(take groove: Groove) -> Groove {
  for edit section in groove.sections { section.bars = 1 + section.bars % 3 }
  groove
}

test "a song plays as it's written out, and repeats" (any_groove: Groove) {
  groove = shortened(any_groove)
  end = lead_in_steps + 16 * (groove.bars() + 3)
  var show = Performance(groove), played = List<Note>()
  while show.traffic.step < end { played.append(show.advance(groove)) }
  expect played == written_out(groove, end)
}

test "from any cue, a song plays the notes that it does from bar 1, and the score shows them" (
  any_groove: Groove,
  choice: u8,
) {
  groove = shortened(any_groove)
  place = Int(choice) % groove.sections.size
  start = lead_in_steps + 16 * groove.lengths()[..place].sum()
  (page_start, page_end) =
    (start / steps_per_page * steps_per_page, (start / steps_per_page + 1) * steps_per_page)
  notes = written_out(groove, page_end)

  var show = Performance(groove, place: place), played = List<Note>()
  expect show.page(groove) == notes.filter(note => note.step >= page_start)
  while show.traffic.step < page_end { played.append(show.advance(groove)) }
  expect played == notes.filter(note => note.step >= start)
}

// The score, and then the notes of two bars: from the last section's cue, in its loop, and from a
// lone car.
fn three_ways(groove: Groove, street: Street) -> List<Note> {
  place = groove.sections.size - 1
  (section, cued) = (groove.sections[place], Performance(groove, place: place))
  ways: List<(Performance, Section?)> = [
    (cued, none),
    (cued, section),
    (Performance.of_lone_car(section, street), section),
  ]
  ways.flat_map(((start, held)) => {
    var show = copy start, notes = start.page(groove, held: held)
    for _ in 0..32 { notes.append(show.advance(groove, held: held)) }
    notes
  })
}

test "pins change no note of a song, a loop or a lone car" (any_groove: Groove, street: Street) {
  set_time_limit(120s)
  groove = shortened(any_groove)
  expect three_ways(groove, street) == three_ways(without_pins(groove), street)
}
