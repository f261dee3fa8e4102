// A groove as a short text of hex digits, for links and for saving. People keep these, so a change
// to the layout, or to the order of a table that it counts in, needs a new prefix.
import ./groove { Groove, Percent, Tempo, most_sections }
import ./music { Degree, Key, Root, Scale }
import ./presets { Preset }
import ./section { Bars, Interval, Section, Stream }
import ./signal { GreenLength, Phase, Signal }
import ./vehicle { Vehicle }

must only panic explicitly

// The first layout holds just one section of 8 bars, and is still used wherever it will do. The
// second adds the number of sections, so that a code can't be cut between two, their lengths, and
// Mute. The third adds each section's pins, and is used only if there are any.
const plain_prefix = "g1-"
const song_prefix = "g2-"
const pinned_prefix = "g3-"
const plain_bars = 8

fn is_plain(groove: Groove) -> Bool {
  groove.sections is [only] and only.bars == plain_bars and not only.streams.any(it => it.is_muted)
}

pub fn encode(groove: Groove) -> Text {
  shared =
    groove.tempo.hex(2) + groove.swing.hex(2) + digits([groove.key.root, Int(groove.key.scale)])
  has_pins = groove.sections.any(it => it.pins.has(true))
  if is_plain(groove) and not has_pins {
    return "{plain_prefix}{shared}{settings_of(groove.sections[0])}"
  }

  var code = "{if has_pins { pinned_prefix } else { song_prefix }}{shared}{groove.sections.size}"
  for section in groove.sections {
    code += digits([section.bars - 1]) + settings_of(section)
    if has_pins { code += digits(section.pins.map(it => Int(it))) }
  }

  code
}

fn settings_of(section: Section) -> Text {
  var code = ""
  for stream in section.streams {
    switches = Int(stream.is_open) + 2 * Int(stream.is_muted)
    code += digits([Int(stream.vehicle), stream.interval - 1, stream.first, switches])
  }

  for timing in section.signals { code += digits([timing.offset, timing.split]) }
  for degree in section.degrees { code += digits([degree]) }
  code
}

fn digits(numbers: [Int]) -> Text { numbers.map(number => number.hex(1)).join("") }

// Returns none for any text that `encode` doesn't write.
pub fn decode(code: Str) -> Groove? {
  prefix = try [plain_prefix, song_prefix, pinned_prefix].first_where(it => code.starts_with(it))
  (is_song, has_pins) = (prefix != plain_prefix, prefix == pinned_prefix)
  var reader = Reader { text: code, at: prefix.size }

  tempo = try Tempo.of(try reader.two_digits())
  swing = try Percent.of(try reader.two_digits())
  key = Key { root: try Root.of(try reader.digit()), scale: try Scale.all.get(try reader.digit()) }
  count = if is_song { try reader.digit() } else { 1 }
  if not (1 <= count <= most_sections) { return none }

  var sections = List<Section>()
  for _ in 0..count {
    bars = if is_song { try Bars.of(1 + (try reader.digit())) } else { plain_bars }
    sections.push(try reader.section(bars, has_pins))
  }

  found = Groove { tempo, swing, key, sections }
  if encode(found) == code { found } else { none }
}

type Reader { text: Str, at: Size = 0 }

fn Reader.digit(edit self) -> Int? {
  byte = try @text.bytes.get(@at)
  @at += 1
  Int(try byte.to_digit(16))
}

fn Reader.two_digits(edit self) -> Int? {
  high = try @digit()
  16 * high + (try @digit())
}

// It has no pins, and every other part of it is replaced.
const blank_section = Preset.morning_commute.groove().sections[0]

fn Reader.section(edit self, bars: Bars, has_pins: Bool) -> Section? {
  var found = Section { ..blank_section, bars }
  for edit stream in found.streams { stream = try @stream() }
  for edit timing in found.signals { timing = try @signal() }
  for edit degree in found.degrees { degree = try Degree.of(try @digit()) }
  if has_pins {
    for edit is_pinned in found.pins { is_pinned = (try @digit()) == 1 }
  }

  found
}

fn Reader.stream(edit self) -> Stream? {
  vehicle = try Vehicle.all.get(try @digit())
  interval = try Interval.of(1 + (try @digit()))
  first = try Phase.of(try @digit())
  switches = try @digit()
  Stream { vehicle, interval, first, is_open: switches % 2 == 1, is_muted: switches >= 2 }
}

fn Reader.signal(edit self) -> Signal? {
  offset = try Phase.of(try @digit())
  Signal { offset, split: try GreenLength.of(try @digit()) }
}
