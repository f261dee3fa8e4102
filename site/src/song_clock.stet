// Where a song's bars and sections fall among the traffic's steps.
import ./groove { Groove }
import ./section { Section }
import ./signal { steps_per_bar }

must only panic explicitly

// Four bars go by unheard before bar 1, so that a groove starts with cars on every block. Steps are
// counted from the start of those.
pub const lead_in_steps = 4 * steps_per_bar

// Bars are numbered from 1, and count on when the song repeats.
pub fn bar_number(step: Size) -> Int { (step - lead_in_steps) / steps_per_bar + 1 }

// The step on which a section first begins.
pub fn first_step(groove: Groove, place: Size) -> Size {
  require place <= groove.sections.size
  claim result >= lead_in_steps

  lead_in_steps + groove.first_bar(place) * steps_per_bar
}

// The place of the section that a step uses, as the song is written.
pub fn place_at(groove: Groove, step: Size) -> Size {
  claim result < groove.sections.size

  if step < lead_in_steps { 0 } else { groove.place_of_bar((step - lead_in_steps) / steps_per_bar) }
}

// A section that's `held` never ends.
pub fn section_at(groove: Groove, step: Size, held: Section? = none) -> Section {
  held else groove.sections[place_at(groove, step)]
}
