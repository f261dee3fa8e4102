// The proof that pins change no note of a song.
import ./groove { Groove }
import ./score { written_notes, written_traffic }
import ./section { Section }
import ./song_clock { place_at }

must only panic explicitly

// Two grooves that differ only in their pins have the same traffic, and the same notes.
pub proof fn pins_change_no_note(one: Groove, other: Groove, from: Size, end: Size) {
  require differ_only_in_pins(one, other)
  decreases end
  claim identical(written_traffic(one, end), written_traffic(other, end))
  claim written_notes(one, from, end) == written_notes(other, from, end)

  if end == 0 { return }
  pins_change_no_note(one, other, from, end - 1)
  pins_move_no_section(one, other, end - 1)
}

spec fn differ_only_in_pins(one: Groove, other: Groove) -> Bool {
  one.key == other.key
    and one.sections.size == other.sections.size
    and every place in 0..one.sections.size {
      identical(other.sections[place], Section {
        ..one.sections[place],
        pins: other.sections[place].pins,
      })
    }
}

proof fn pins_move_no_section(one: Groove, other: Groove, step: Size) {
  require differ_only_in_pins(one, other)
  claim place_at(one, step) == place_at(other, step)

  spec (here, there) = (place_at(one, step), place_at(other, step))
  pins_move_no_bar(one, other, one.sections.size, one.sections.size)
  if here < there { pins_move_no_bar(one, other, here + 1, there) }
  if there < here { pins_move_no_bar(other, one, there + 1, here) }
}

// Sections begin on the same bars in both, and in order.
proof fn pins_move_no_bar(one: Groove, other: Groove, from: Size, to: Size) {
  require differ_only_in_pins(one, other) and from <= to <= one.sections.size
  decreases to
  claim one.first_bar(from) <= one.first_bar(to) == other.first_bar(to)

  if to > 0 { pins_move_no_bar(one, other, min(from, to - 1), to - 1) }
}
