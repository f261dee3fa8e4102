// Grooves to start from. Streams are in the order of Street, and the rest in that of Crossing.
import ./groove { Groove }
import ./music { Key }
import ./section { Interval, Section, Stream }
import ./signal { GreenLength, Phase, Signal }
import ./vehicle { Vehicle }

pub table Preset  | title: Str {
  morning_commute | "Morning Commute"
  sunday_drive    | "Sunday Drive"
  rush_hour       | "Rush Hour"
  night_bus       | "Night Bus"
  lantern_parade  | "Lantern Parade"
}

pub fn Preset.groove(self) -> Groove {
  match self {
    :morning_commute => morning_commute
    :sunday_drive => sunday_drive
    :rush_hour => rush_hour
    :night_bus => night_bus
    :lantern_parade => lantern_parade
  }
}

pub fn Preset.matching(groove: Groove) -> Preset? {
  Preset.all.first_where(preset => preset.groove() == groove)
}

fn cars(vehicle: Vehicle, interval: Interval, first: Phase) -> Stream {
  Stream { vehicle, interval, first }
}

fn closed(vehicle: Vehicle) -> Stream { Stream { vehicle, interval: 8, is_open: false } }
fn light(offset: Phase, split: GreenLength) -> Signal { Signal { offset, split } }

// Main Street is timed badly on purpose, so that a visitor's first green wave is plain to hear.
const morning_commute = Groove {
  tempo: 100,
  swing: 20,
  key: Key { root: 9, scale: :minor_pentatonic },
  sections: [
    Section {
      streams: [
        cars(:taxi, 8, 3), cars(:van, 5, 0), cars(:scooter, 16, 7), cars(:bus, 8, 12),
        cars(:truck, 8, 12),
      ],
      signals: [
        light(0, 9), light(12, 9), light(8, 9), light(4, 9), light(10, 5),
        light(14, 5), light(2, 5), light(13, 8), light(10, 5),
      ],
      degrees: [3, 5, 7, 6, 0, 8, 4, 1, 0],
    },
  ],
}

const sunday_drive = Groove {
  tempo: 84,
  swing: 45,
  key: Key { root: 2, scale: :major_pentatonic },
  sections: [
    Section {
      streams: [
        cars(:coupe, 8, 9), closed(:van), cars(:scooter, 12, 1), cars(:bus, 16, 6),
        cars(:sweeper, 6, 0),
      ],
      signals: [
        light(0, 9), light(6, 9), light(12, 9), light(2, 9), light(8, 7),
        light(14, 5), light(8, 5), light(12, 9), light(6, 5),
      ],
      degrees: [3, 5, 7, 4, 0, 6, 3, 4, 2],
    },
  ],
}

const rush_hour = Groove {
  tempo: 124,
  swing: 0,
  key: Key { root: 7, scale: :minor_pentatonic },
  sections: [
    Section {
      streams: [
        cars(:taxi, 4, 0), cars(:sweeper, 4, 0), cars(:coupe, 8, 0), cars(:bus, 6, 0),
        cars(:truck, 8, 12),
      ],
      signals: [
        light(0, 4), light(12, 4), light(8, 4), light(4, 4), light(10, 5),
        light(14, 5), light(8, 5), light(10, 11), light(13, 2),
      ],
      degrees: [5, 4, 6, 8, 0, 9, 7, 3, 0],
    },
  ],
}

const night_bus = Groove {
  tempo: 88,
  swing: 60,
  key: Key { root: 0, scale: :dorian },
  sections: [
    Section {
      streams: [
        cars(:bus, 11, 9), cars(:coupe, 8, 2), cars(:scooter, 16, 5), cars(:sweeper, 6, 0),
        cars(:truck, 8, 12),
      ],
      signals: [
        light(0, 4), light(6, 5), light(12, 4), light(3, 4), light(6, 6),
        light(14, 5), light(4, 7), light(12, 5), light(10, 5),
      ],
      degrees: [0, 2, 4, 6, 8, 9, 7, 2, 0],
    },
  ],
}

const lantern_parade = Groove {
  tempo: 112,
  swing: 0,
  key: Key { root: 11, scale: :hirajoshi },
  sections: [
    Section {
      streams: [
        cars(:van, 5, 0), cars(:taxi, 7, 0), cars(:scooter, 13, 0), closed(:bus),
        cars(:truck, 10, 12),
      ],
      signals: [
        light(0, 10), light(8, 5), light(4, 8), light(12, 6), light(2, 12),
        light(6, 9), light(0, 8), light(4, 11), light(6, 9),
      ],
      degrees: [5, 3, 7, 8, 10, 2, 6, 4, 0],
    },
  ],
}
