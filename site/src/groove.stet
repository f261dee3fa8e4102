// A groove is all that a person composes: its sections, and the tempo, swing and key that they
// share.
import ./music { Key }
import ./section { Bars, Section, keeps_pinned_lights }
import ./signal { steps_per_beat }

must only panic explicitly

pub const slowest_tempo = 60
pub const fastest_tempo = 150
pub const most_sections = 8

// Beats in a minute.
pub type Tempo = Int where slowest_tempo <= it <= fastest_tempo
pub type Percent = Int where 0 <= it <= 100

pub data Groove { tempo: Tempo, swing: Percent, key: Key, sections: List<Section> }
  where 1 <= sections.size <= most_sections

pub fn Groove.step_seconds(self) -> F64 { 60.0 / F64(@tempo * steps_per_beat) }

pub fn Groove.bars(self) -> Int { @first_bar(@sections.size) }

pub fn Groove.lengths(self) -> List<Int> { @sections.map(it => Int(it.bars)) }

// Bars and sections' places are counted from zero.
pub fn Groove.first_bar(self, place: Size) -> Int {
  require place <= @sections.size

  @sections[..place].sum(it => Int(it.bars))
}

pub fn Groove.edit_section(edit self, place: Size, make_change: fn(edit Section)) {
  require place < @sections.size

  // It changes no other section, and nothing that they share.
  claim identical(self, Groove { ..old self, sections: @sections })
  claim @sections.size == old @sections.size
  claim every other in 0..@sections.size {
    if other != place { @sections[other] == (old @sections)[other] }
  }

  // Each change that the page passes in has to prove this, including one that's added later.
  claim keeps_pinned_lights((old @sections)[place], @sections[place])

  make_change(edit @sections[place])
}

// Sections play in order, and then repeat.
pub fn Groove.place_of_bar(self, bar: Size) -> Size {
  claim result < @sections.size
  claim @first_bar(result) <= bar % @bars() < @first_bar(result) + @sections[result].bars

  var place: Size = 0
  while @first_bar(place + 1) <= bar % @bars() { place += 1 }
  place
}

// A change to the sections' number, order or lengths, which is made to the section at some place.
pub type Arrangement = set_length(Bars) | move_earlier | move_later | add_copy | remove

pub fn Groove.allows(self, arrangement: Arrangement, place: Size) -> Bool {
  match arrangement {
    :set_length(_) => true
    :move_earlier => place > 0
    :move_later => place < @sections.size - 1
    :add_copy => @sections.size < most_sections
    :remove => @sections.size > 1
  }
}

// Returns the place to select afterward.
pub fn Groove.arrange(edit self, arrangement: Arrangement, place: Size) -> Size {
  require place < @sections.size and @allows(arrangement, place)
  spec before = old @sections
  claim identical(self, Groove { ..old self, sections: @sections }) and result < @sections.size
  claim match arrangement {
    :set_length(bars) => result == place
      and @sections == before[..place] + [Section { ..before[place], bars }] + before[place + 1..]
    :move_earlier => result == place - 1 and is_swap(before, @sections, place - 1)
    :move_later => result == place + 1 and is_swap(before, @sections, place)
    :add_copy => result == place + 1 and @sections == before[..place + 1] + before[place..]
    :remove =>
      result == min(place, before.size - 2) and @sections == before[..place] + before[place + 1..]
  }

  match arrangement {
    :set_length(bars) => {
      @sections[place].bars = bars
      place
    }
    :move_earlier | :move_later => {
      to = if arrangement == :move_earlier { place - 1 } else { place + 1 }
      @sections.swap(place, to)
      to
    }
    :add_copy => {
      @sections.insert(place + 1, copy @sections[place])
      place + 1
    }
    :remove => {
      _ = @sections.remove(place)
      min(place, @sections.size - 1)
    }
  }
}

spec fn is_swap(before: [Section], after: [Section], first: Int) -> Bool {
  after == before[..first] + [before[first + 1], before[first]] + before[first + 2..]
}
