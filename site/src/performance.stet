// A groove as it's being played: the traffic now, and the notes that it has made on this page.
import ./groove { Groove }
import ./scene { Movement, is_picture_of }
import ./score { Note, is_sound_of, written_notes }
import ./section { Section }
import ./signal { steps_per_bar }
import ./song_clock { first_step, lead_in_steps, place_at, section_at }
import ./streets { Crossing, Street }
import ./traffic { Demand, Traffic, is_alone_at, is_on_schedule, is_on_schedule_at, is_step }
import ./wave { Course, delay_at, is_wave, wave_is_green_on_arrival }

must only panic explicitly

// The score shows four bars at a time.
pub const steps_per_page = 4 * steps_per_bar

// Pages are counted from step 0, so this is what puts bar 1 at the start of one, with a whole page
// behind it.
claim lead_in_steps >= steps_per_page and lead_in_steps % steps_per_page == 0

pub type Performance {
  pub readonly traffic: Traffic,
  pub readonly movements: List<Movement>,
  pub readonly played: List<Note> = [],
  // The first step that's heard. Those before it went by at once.
  pub readonly start: Size = lead_in_steps,
  demand: Demand = :streams,
}
  claim is_picture_of(@movements, @traffic)

// Cues the section at this place, with the traffic that playing from bar 1 would have there.
pub fn Performance.new(groove: Groove, place: Size = 0) -> Performance {
  require place < groove.sections.size
  claim result.is_as_written(groove) and result.traffic.step == first_step(groove, place)
  claim result.place(groove) == place

  start = first_step(groove, place)
  town = score.warmed_up(groove, steps: start - steps_per_page)
  var show = Performance { movements: scene.movements(town, town), traffic: town, start }

  // The score needs the notes of the last page's worth of steps.
  for done in 0..steps_per_page {
    invariant show.is_as_written(groove) and show.traffic.step == start - steps_per_page + done

    _ = show.advance(groove)
  }

  show
}

spec fn Performance.is_as_written(self, groove: Groove) -> Bool {
  @demand == :streams and score.is_as_written(@traffic, groove)
}

// The street's first car, with the whole town to itself.
pub fn Performance.of_lone_car(section: Section, street: Street) -> Performance {
  claim is_on_time(result, section, street) and result.traffic.lane(street).entered == 0
  claim is_true_to_panel(result, section, street)

  town = Traffic.empty(step: lead_in_steps + section.stream(street).first)
  Performance { traffic: town, movements: [], demand: :lone_car(street) }
}

// The lone car is the street's first, and has moved on by a cell in every step since it set off.
spec fn is_on_time(show: Performance, section: Section, street: Street) -> Bool {
  lane = show.traffic.lane(street)
  cell = show.step() - (lead_in_steps + section.stream(street).first)
  show.demand == :lone_car(street)
    and is_on_schedule(show.traffic, section)
    and cell >= -1
    and is_alone_at(lane, cell)
    and lane.entered == (if cell < 0 { 0 } else { 1 })
}

// Until it leaves by the far end, the lone car has made just the waits that the panel counts for
// the lights behind it, and no more than that at the next.
pub spec fn is_true_to_panel(show: Performance, section: Section, street: Street) -> Bool {
  lane = show.traffic.lane(street)
  has_same_lights = every crossing: Crossing {
    if crossing.is_on(street) { is_on_schedule_at(show.traffic, section, crossing) }
  }

  show.demand == :lone_car(street)
    and has_same_lights
    and (lane.exited > 0
      or any cell in -1..street.length { is_due_in(show, section, street, cell) })
}

// So the page need only send the car afresh when its course changes.
pub proof fn other_edits_leave_it_true(
  show: Performance,
  before: Section,
  after: Section,
  street: Street,
) {
  require is_true_to_panel(show, before, street) and Course(before, street) == Course(after, street)
  claim is_true_to_panel(show, after, street)

  prove every cell in -1..=street.length {
    delay_at(before, street, cell) == delay_at(after, street, cell)
  } by {
    wave.course_sets_the_delays(before, after, street, cell)
  }
}

// Cell -1 is before the street's start.
spec fn is_due_in(show: Performance, section: Section, street: Street, cell: Int) -> Bool {
  lane = show.traffic.lane(street)
  waited = show.step() - (lead_in_steps + section.stream(street).first) - cell
  is_alone_at(lane, cell)
    and lane.entered == (if cell < 0 { 0 } else { 1 })
    and delay_at(section, street, cell) <= waited <= delay_at(section, street, cell + 1)
}

// Only a lone car's performance ever ends.
pub fn Performance.is_over(self) -> Bool {
  @demand is :lone_car(street) and @traffic.lane(street).exited > 0
}

// The page ends the trip by `is_over`, so a car that never stops also gets to the far end.
pub proof fn trip_ends_at_far_end(show: Performance, section: Section, street: Street) {
  require is_on_time(show, section, street)
  claim show.is_over()
    == (show.step() >= lead_in_steps + section.stream(street).first + street.length)
}

// The step that was taken last. Its notes sound as it ends, when their cars are in mid-crossing.
pub fn Performance.step(self) -> Int { @traffic.step - 1 }

// The first step of the page that's being heard.
pub fn Performance.page_start(self) -> Int {
  max(@step() - 1, @start) / steps_per_page * steps_per_page
}

// The place of the section that's playing, unless one is held.
pub fn Performance.place(self, groove: Groove) -> Size { place_at(groove, max(@step(), @start)) }

// The place of the section that begins on this step, if one does.
pub fn Performance.beginning_on(self, groove: Groove, step: Size, is_looping: Bool) -> Size? {
  if @demand is :lone_car(_) or (is_looping and step > @start) { return none }
  place = place_at(groove, step)
  is_first = (step - first_step(groove, place)) % (groove.bars() * steps_per_bar) == 0
  if is_first { place } else { none }
}

// Takes a step, and returns its notes.
pub fn Performance.advance(edit self, groove: Groove, held: Section? = none) -> List<Note> {
  spec section = section_at(groove, old @traffic.step, held: held)
  claim is_step(old @traffic, @traffic, section, @demand) and @demand == old @demand
  claim is_sound_of(result, @traffic, section, groove.key)

  // Left alone, a song plays the same notes on the same steps, wherever it was cued.
  claim if held is none and (old self).is_as_written(groove) {
    @is_as_written(groove) and result == written_notes(groove, old @traffic.step, @traffic.step)
  }

  // On a green wave, the lone car never stops.
  claim if @demand is :lone_car(street) and is_wave(section, street) {
    if is_on_time(old self, section, street) { is_on_time(self, section, street) }
  }

  // On any route, it makes just the stops that the panel counts.
  claim if @demand is :lone_car(street) and is_true_to_panel(old self, section, street) {
    is_true_to_panel(self, section, street)
  }

  playing = section_at(groove, @traffic.step, held: held)
  before = copy @traffic
  @traffic.advance(playing, demand: @demand)
  @movements = scene.movements(before, @traffic)
  proof wave_keeps_it_on_time(old self, self, section)
  proof step_keeps_it_true(old self, self, section)

  notes = score.notes_of(@traffic, playing, groove.key)
  oldest = @step() - steps_per_page
  @played.retain(note => note.step >= oldest)
  @played.extend(notes)
  notes
}

proof fn wave_keeps_it_on_time(before: Performance, after: Performance, section: Section) {
  require is_step(before.traffic, after.traffic, section, before.demand)
  require after.demand == before.demand
  claim if before.demand is :lone_car(street) and is_wave(section, street) {
    if is_on_time(before, section, street) { is_on_time(after, section, street) }
  }

  :lone_car(street) = before.demand else return
  if not (is_wave(section, street) and is_on_time(before, section, street)) { return }
  departure = lead_in_steps + section.stream(street).first
  cell = after.step() - departure
  if street.crossing_at(cell) is some(next) {
    wave_is_green_on_arrival(section, street, next, departure)
  }

  prove not after.traffic.shows_red(street, cell)
}

proof fn step_keeps_it_true(before: Performance, after: Performance, section: Section) {
  require is_step(before.traffic, after.traffic, section, before.demand)
  require after.demand == before.demand
  claim if before.demand is :lone_car(street) and is_true_to_panel(before, section, street) {
    is_true_to_panel(after, section, street)
  }

  :lone_car(street) = before.demand else return
  if not is_true_to_panel(before, section, street) { return }
  prove every cell in -1..street.length - 1 {
    if is_due_in(before, section, street, cell) {
      is_held = after.traffic.shows_red(street, cell + 1)
      is_due_in(after, section, street, if is_held { cell } else { cell + 1 })
    }
  } by {
    if is_due_in(before, section, street, cell) {
      wave.red_lasts_for_the_delay(section, street, cell, before.traffic.step)
    }
  }
}

// The current page's notes: those that were played, and those to come if nothing is changed.
pub fn Performance.page(self, groove: Groove, held: Section? = none) -> List<Note> {
  claim if held is none and @is_as_written(groove) {
    result
      == @played.filter(note => @page_start() <= note.step < @page_start() + steps_per_page)
        + written_notes(groove, @traffic.step, @page_start() + steps_per_page)
  }

  (start, end) = (@page_start(), @page_start() + steps_per_page)
  @played.filter(note => start <= note.step < end)
    + score.forecast(@traffic, groove, end, demand: @demand, held: held)
}
