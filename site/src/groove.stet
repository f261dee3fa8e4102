// A groove is all that a person composes: its sections, and the tempo, swing and key that they
// share.
import ./music { Key }
import ./section { Section }
import ./signal { steps_per_beat }

must only panic explicitly

pub const slowest_tempo = 60
pub const fastest_tempo = 150
pub const most_sections = 8

// Beats in a minute.
pub type Tempo = Int where slowest_tempo <= it <= fastest_tempo
pub type Percent = Int where 0 <= it <= 100

pub data Groove { tempo: Tempo, swing: Percent, key: Key, sections: List<Section> }
  where 1 <= sections.size <= most_sections

pub fn Groove.step_seconds(self) -> F64 { 60.0 / F64(@tempo * steps_per_beat) }

pub fn Groove.bars(self) -> Int { @first_bar(@sections.size) }

pub fn Groove.lengths(self) -> List<Int> { @sections.map(it => Int(it.bars)) }

// Bars and sections' places are counted from zero.
pub fn Groove.first_bar(self, place: Size) -> Int {
  require place <= @sections.size

  @sections[..place].sum(it => Int(it.bars))
}

pub fn Groove.edit_section(edit self, place: Size, make_change: fn(edit Section)) {
  require place < @sections.size

  // It changes no other section, and nothing that they share.
  claim identical(self, Groove { ..old self, sections: @sections })
  claim @sections.size == old @sections.size
  claim every other in 0..@sections.size {
    if other != place { @sections[other] == (old @sections)[other] }
  }

  make_change(edit @sections[place])
}

// Sections play in order, and then repeat.
pub fn Groove.place_of_bar(self, bar: Size) -> Size {
  claim result < @sections.size
  claim @first_bar(result) <= bar % @bars() < @first_bar(result) + @sections[result].bars

  var place: Size = 0
  while @first_bar(place + 1) <= bar % @bars() { place += 1 }
  place
}
