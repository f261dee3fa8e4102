// A groove as a short text of hex digits, for links and for saving. People keep these, so a change
// to the layout, or to the order of a table that it counts in, needs a new prefix.
import ./groove { Groove, Percent, Tempo }
import ./music { Degree, Key, Root, Scale }
import ./presets { Preset }
import ./section { Interval, Stream }
import ./signal { GreenLength, Phase, Signal }
import ./vehicle { Vehicle }

must only panic explicitly

const prefix = "g1-"

pub fn encode(groove: Groove) -> Text {
  var code = "{prefix}{groove.tempo.hex(2)}{groove.swing.hex(2)}"
  code += digits([groove.key.root, Int(groove.key.scale)])
  for stream in groove.sections[0].streams {
    code += digits([Int(stream.vehicle), stream.interval - 1, stream.first, Int(stream.is_open)])
  }

  for timing in groove.sections[0].signals { code += digits([timing.offset, timing.split]) }
  for degree in groove.sections[0].degrees { code += digits([degree]) }
  code
}

fn digits(numbers: [Int]) -> Text { numbers.map(number => number.hex(1)).join("") }

// Returns none for any text that `encode` doesn't write.
pub fn decode(code: Str) -> Groove? {
  var reader = Reader { text: try code.strip_prefix(prefix) }

  // Every part of this groove is replaced.
  var found = Preset.morning_commute.groove()
  found.tempo = try Tempo.of(try reader.two_digits())
  found.swing = try Percent.of(try reader.two_digits())
  found.key = Key {
    root: try Root.of(try reader.digit()),
    scale: try Scale.all.get(try reader.digit()),
  }

  for edit stream in found.sections[0].streams { stream = try reader.stream() }
  for edit timing in found.sections[0].signals { timing = try reader.signal() }
  for edit degree in found.sections[0].degrees { degree = try Degree.of(try reader.digit()) }
  if encode(found) == code { found } else { none }
}

type Reader { text: Str, at: Size = 0 }

fn Reader.digit(edit self) -> Int? {
  byte = try @text.bytes.get(@at)
  @at += 1
  Int(try byte.to_digit(16))
}

fn Reader.two_digits(edit self) -> Int? {
  high = try @digit()
  16 * high + (try @digit())
}

fn Reader.stream(edit self) -> Stream? {
  vehicle = try Vehicle.all.get(try @digit())
  interval = try Interval.of(1 + (try @digit()))
  first = try Phase.of(try @digit())
  Stream { vehicle, interval, first, is_open: @digit() == 1 }
}

fn Reader.signal(edit self) -> Signal? {
  offset = try Phase.of(try @digit())
  Signal { offset, split: try GreenLength.of(try @digit()) }
}
