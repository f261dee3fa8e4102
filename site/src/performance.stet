// A groove as it's being played: the traffic now, and the notes that it has made on this page.
import ./groove { Groove }
import ./scene { Movement }
import ./score { Note, steps_per_page }
import ./streets { Street }
import ./traffic { Demand, Traffic, is_step }

pub type Performance {
  pub readonly traffic: Traffic,
  pub readonly movements: List<Movement>,
  pub readonly played: List<Note> = [],
  demand: Demand = :streams,
}

pub fn Performance.new(groove: Groove) -> Performance {
  town = score.warmed_up(groove)
  before = score.warmed_up(groove, steps: town.step - 1)
  Performance { movements: scene.movements(before, town), traffic: town }
}

// The street's first car, with the whole town to itself.
pub fn Performance.of_lone_car(groove: Groove, street: Street) -> Performance {
  town = Traffic.empty(step: steps_per_page + groove.stream(street).first)
  Performance { traffic: town, movements: [], demand: :lone_car(street) }
}

// Only a lone car's performance ever ends.
pub fn Performance.is_over(self) -> Bool {
  @demand is :lone_car(street) and @traffic.lane(street).exited > 0
}

// The step that was taken last. Its notes sound as it ends, when their cars are in mid-crossing.
pub fn Performance.step(self) -> Int { @traffic.step - 1 }

// The first step of the page that's being heard. The page before the first was the warm-up.
pub fn Performance.page_start(self) -> Int {
  max((@step() - 1) / steps_per_page, 1) * steps_per_page
}

// Takes a step, and returns its notes.
pub fn Performance.advance(edit self, groove: Groove) -> List<Note> {
  claim is_step(old @traffic, @traffic, groove, @demand) and @demand == old @demand

  before = copy @traffic
  @traffic.advance(groove, demand: @demand)
  @movements = scene.movements(before, @traffic)

  notes = score.notes_of(@traffic, groove)
  oldest = @step() - steps_per_page
  @played.retain(note => note.step >= oldest)
  @played.extend(notes)
  notes
}

// The current page's notes: those that were played, and those to come if nothing is changed.
pub fn Performance.page(self, groove: Groove) -> List<Note> {
  (start, end) = (@page_start(), @page_start() + steps_per_page)
  @played.filter(note => start <= note.step < end)
    + score.forecast(@traffic, groove, end, demand: @demand)
}
