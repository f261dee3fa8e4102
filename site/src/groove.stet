// A groove is all that a person composes: its sections, and the tempo, swing and key that they
// share.
import ./music { Key }
import ./section { Section }
import ./signal { steps_per_beat }

must only panic explicitly

pub const slowest_tempo = 60
pub const fastest_tempo = 150

// Beats in a minute.
pub type Tempo = Int where slowest_tempo <= it <= fastest_tempo
pub type Percent = Int where 0 <= it <= 100

pub data Groove { tempo: Tempo, swing: Percent, key: Key, sections: List<Section> }
  where sections.size == 1

pub fn Groove.step_seconds(self) -> F64 { 60.0 / F64(@tempo * steps_per_beat) }
