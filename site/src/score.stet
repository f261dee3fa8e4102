// The music that the traffic makes: a note for each car that's in a crossing.
import ./groove { Groove }
import ./music { Key }
import ./section { Section }
import ./signal { steps_per_beat }
import ./song_clock { lead_in_steps, section_at }
import ./streets { Crossing, Street }
import ./traffic { Demand, Traffic }
import ./vehicle { Vehicle }

must only panic explicitly

pub data Note {
  step: Int = 0,
  crossing: Crossing,
  street: Street,
  vehicle: Vehicle,
  // A MIDI note, in the instrument's own octave.
  pitch: Int,
  // The next car is on this one's bumper, so the note is cut short to make way for it.
  is_clipped: Bool = false,
  // Its section mutes its street.
  is_muted: Bool = false,
}

pub fn Note.new(
  section: Section,
  key: Key,
  crossing: Crossing,
  street: Street,
  vehicle: Vehicle,
) -> Note {
  Note { crossing, street, vehicle, pitch: section.pitch(crossing, key) + 12 * vehicle.octave }
}

// Each car in a crossing has one note, of its own kind at the crossing's pitch, and there's no
// other.
pub spec fn is_sound_of(notes: [Note], traffic: Traffic, section: Section, key: Key) -> Bool {
  has_every_car = every crossing: Crossing {
    notes_at(notes, crossing) == cars_in(traffic, crossing)
  }

  has_every_car and every note in notes { is_played_by_a_car(note, traffic, section, key) }
}

spec fn notes_at(notes: [Note], crossing: Crossing) -> Int {
  notes.count(note => note.crossing == crossing)
}

spec fn cars_in(traffic: Traffic, crossing: Crossing) -> Int {
  Int(traffic.car_in(crossing, crossing.east_west) is not none)
    + Int(traffic.car_in(crossing, crossing.north_south) is not none)
}

spec fn is_played_by_a_car(note: Note, traffic: Traffic, section: Section, key: Key) -> Bool {
  note.crossing.is_on(note.street)
    and traffic.car_in(note.crossing, note.street)?.vehicle == note.vehicle
    and note.pitch == section.pitch(note.crossing, key) + 12 * note.vehicle.octave
    and note.step == traffic.step - 1
    and note.is_muted == section.stream(note.street).is_muted
}

// The notes of the step that the traffic has just taken.
pub fn notes_of(traffic: Traffic, section: Section, key: Key) -> List<Note> {
  claim is_sound_of(result, traffic, section, key)

  var notes = List<Note>()
  for done, crossing in Crossing.all {
    invariant every note in notes { is_played_by_a_car(note, traffic, section, key) }
    invariant every other: Crossing {
      notes_at(notes, other) == (if Int(other) < done { cars_in(traffic, other) } else { 0 })
    }

    spec earlier = notes
    for tried, street in [crossing.east_west, crossing.north_south] {
      invariant every other: Crossing {
        other == crossing or notes_at(notes, other) == notes_at(earlier, other)
      }

      invariant notes_at(notes, crossing)
        == Int(tried > 0 and traffic.car_in(crossing, crossing.east_west) is not none)
          + Int(tried > 1 and traffic.car_in(crossing, crossing.north_south) is not none)

      car = traffic.car_in(crossing, street) else continue
      notes.push(Note {
        ..Note(section, key, crossing, street, car.vehicle),
        step: traffic.step - 1,
        is_clipped: traffic.lane(street).cells[crossing.cell_on(street) - 1] is not none,
        is_muted: section.stream(street).is_muted,
      })
    }
  }

  notes
}

// The traffic before a step, if the song is played from its start and left alone.
pub spec fn written_traffic(groove: Groove, step: Size) -> Traffic? {
  decreases step

  if step == 0 { return Traffic.empty() }
  advanced(try written_traffic(groove, step - 1), section_at(groove, step - 1))
}

// Only proofs call this. They read it as none if a counter overflows.
fn advanced(take town: Traffic, section: Section) -> Traffic? {
  town.advance(section)
  town
}

pub spec fn is_as_written(traffic: Traffic, groove: Groove) -> Bool {
  identical(written_traffic(groove, traffic.step), some(traffic))
}

// The notes that it then plays, on the steps from `from` until `end`.
pub spec fn written_notes(groove: Groove, from: Size, end: Int) -> [Note] {
  decreases max(end, 0)

  if end <= from { return [] }
  after = Size.of(end) else return []
  town = written_traffic(groove, after) else return []
  written_notes(groove, from, end - 1) + notes_of(town, section_at(groove, after - 1), groove.key)
}

// The notes that will sound before step `end`, if the groove stays as it is.
pub fn forecast(
  traffic: Traffic,
  groove: Groove,
  end: Int,
  demand: Demand = :streams,
  held: Section? = none,
) -> List<Note> {
  spec is_left_alone = demand == :streams and held is none and is_as_written(traffic, groove)
  claim if is_left_alone { result == written_notes(groove, traffic.step, end) }

  var future = copy traffic, notes = List<Note>()
  while future.step < end {
    invariant traffic.step <= future.step <= max(end, traffic.step)
    invariant if is_left_alone {
      is_as_written(future, groove) and notes == written_notes(groove, traffic.step, future.step)
    }

    section = section_at(groove, future.step, held: held)
    future.advance(section, demand: demand)
    notes.append(notes_of(future, section, groove.key))
  }

  notes
}

// The traffic after so many steps have gone by unheard.
pub fn warmed_up(groove: Groove, steps: Size = lead_in_steps) -> Traffic {
  claim is_as_written(result, groove) and result.step == steps

  var town = Traffic.empty()
  for step in 0..steps {
    invariant is_as_written(town, groove) and town.step == step

    town.advance(section_at(groove, step))
  }

  town
}

// How long swing holds the note back, in steps. Full swing makes triplets of each pair.
pub fn Note.lag(self, groove: Groove) -> F64 {
  if @step % 2 == 1 { F64(groove.swing) / 300.0 } else { 0.0 }
}

// Notes on the beat are the loudest, which keeps a long run from sounding like a machine.
pub fn Note.accent(self) -> F64 {
  if @step % steps_per_beat == 0 { 1.0 } else if @step % 2 == 0 { 0.85 } else { 0.7 }
}
