// The music that the traffic makes: a note for each car that's in a crossing.
import ./groove { Groove }
import ./signal { steps_per_bar, steps_per_beat }
import ./streets { Crossing, Street }
import ./traffic { Demand, Traffic }
import ./vehicle { Vehicle }

// The score shows this many bars at a time.
pub const bars_per_page = 4
pub const steps_per_page = bars_per_page * steps_per_bar

pub data Note {
  step: Int = 0,
  crossing: Crossing,
  street: Street,
  vehicle: Vehicle,
  // A MIDI note, in the instrument's own octave.
  pitch: Int,
  // The next car is on this one's bumper, so the note is cut short to make way for it.
  is_clipped: Bool = false,
}

pub fn Note.new(groove: Groove, crossing: Crossing, street: Street, vehicle: Vehicle) -> Note {
  Note { crossing, street, vehicle, pitch: groove.pitch(crossing) + 12 * vehicle.octave }
}

// The notes of the step that the traffic has just taken.
pub fn notes_of(traffic: Traffic, groove: Groove) -> List<Note> {
  var notes = List<Note>()
  for crossing in Crossing.all {
    for street in [crossing.east_west, crossing.north_south] {
      car = traffic.car_in(crossing, street) else continue
      notes.push(Note {
        ..Note(groove, crossing, street, car.vehicle),
        step: traffic.step - 1,
        is_clipped: traffic.lane(street).cells[crossing.cell_on(street) - 1] is not none,
      })
    }
  }

  notes
}

// The notes that will sound before step `end`, if the groove stays as it is.
pub fn forecast(
  traffic: Traffic,
  groove: Groove,
  end: Int,
  demand: Demand = :streams,
) -> List<Note> {
  var future = copy traffic, notes = List<Note>()
  while future.step < end {
    future.advance(groove, demand: demand)
    notes.append(notes_of(future, groove))
  }

  notes
}

// The traffic after a page has gone by unheard, so that a groove starts with cars on every block.
pub fn warmed_up(groove: Groove, steps: Int = steps_per_page) -> Traffic {
  var town = Traffic.empty()
  for _ in 0..steps { town.advance(groove) }
  town
}

// How long swing holds the note back, in steps. Full swing makes triplets of each pair.
pub fn Note.lag(self, groove: Groove) -> F64 {
  if @step % 2 == 1 { F64(groove.swing) / 300.0 } else { 0.0 }
}

// Notes on the beat are the loudest, which keeps a long run from sounding like a machine.
pub fn Note.accent(self) -> F64 {
  if @step % steps_per_beat == 0 { 1.0 } else if @step % 2 == 0 { 0.85 } else { 0.7 }
}
