// Songs that several files' tests use.
import ./groove { Groove, Tempo }
import ./groove_code
import ./presets { Preset }
import ./section { Section }
import ./streets { Crossing }
import ./wave { make_wave }

// Morning Commute, twice over for two bars.
pub fn two_sections() -> Groove {
  morning = Preset.morning_commute.groove()
  short = Section { ..morning.sections[0], bars: 2 }
  Groove { ..morning, sections: [short, short] }
}

// Those, with a green wave on Main Street in the second. Its notes there are below.
pub fn verse_and_chorus() -> Groove {
  var song = two_sections()
  make_wave(edit song.sections[1], :main)
  song
}

pub const bars_1_and_2 =
  "0:E4 2:E4 4:C5 5:C5 8:D5 9:D5 12:A4 13:A4 " + "16:E4 18:E4 20:C5 21:C5 24:D5 25:D5 28:A4 29:A4"

pub const bars_3_and_4 =
  "32:E4 33:C5 34:E4 34:C5 38:A4 38:D5 39:D5 40:A4 42:E4 44:D5 44:C5 45:C5 46:D5 "
    + "48:A4 50:E4 50:C5 52:C5 54:D5 56:A4 58:E4 60:C5 62:D5"

pub const bar_5 = "64:A4 66:E4 68:C5 72:D5 76:A4"

pub const verse_and_chorus_code = "g2-6414912"
  + "1073134012f7147c157c109c98949a5e525d8a5357608410"
  + "1073134012f7147c157c1a90969c9a5e525d8a5357608410"

// Morning Commute, with these lights pinned.
pub fn with_pins(crossings: [Crossing]) -> Groove {
  var groove = Preset.morning_commute.groove()
  for crossing in crossings { groove.sections[0].is_pinned(crossing) = true }
  groove
}

pub fn without_pins(take groove: Groove) -> Groove {
  for edit section in groove.sections { section.pins.fill(false) }
  groove
}

// Tests of saving tell grooves apart by when Main Street's first light turns green. That's step 1
// in every preset, and step 3 in this link.
pub const friends_link = "/#g1-781491073134012f7147c157c129c98949a5e525d8a5357608410"

// Morning Commute's code, at another tempo.
pub fn code_at(tempo: Tempo) -> Text {
  groove_code.encode(Groove { ..Preset.morning_commute.groove(), tempo })
}
