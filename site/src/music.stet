// Keys and scales. A crossing keeps a degree of the scale, so a groove stays in tune in any key.

pub const highest_degree = 10

pub type Degree = Int where 0 <= it <= highest_degree

// Semitones above C.
pub type Root = Int where 0 <= it < 12

pub table Scale    | title: Str {
  major_pentatonic | "major pentatonic"
  minor_pentatonic | "minor pentatonic"
  dorian           | "Dorian"
  lydian           | "Lydian"
  hirajoshi        | "Hirajōshi"
}

table semitones(scale: Scale) -> List<Int> {
  :major_pentatonic => [0, 2, 4, 7, 9]
  :minor_pentatonic => [0, 3, 5, 7, 10]
  :dorian           => [0, 2, 3, 5, 7, 9, 10]
  :lydian           => [0, 2, 4, 6, 7, 9, 11]
  :hirajoshi        => [0, 2, 3, 7, 8]
}

pub const letters: List<Text> = ["C", "C♯", "D", "E♭", "E", "F", "F♯", "G", "A♭", "A", "B♭", "B"]

const middle_c = 60

pub data Key { root: Root, scale: Scale }

// The degree's MIDI note. Degree 0 is the root that's nearest to middle C.
pub fn Key.pitch(self, degree: Degree) -> Int {
  claim never panics

  // The instruments' tests cover this range.
  claim 54 <= result <= 89

  steps = semitones(@scale)
  tonic = middle_c + (if @root < 6 { @root } else { @root - 12 })
  tonic + 12 * (degree / steps.size) + steps[degree % steps.size]
}

pub fn pitch_name(pitch: Int) -> Text { "{letters[pitch % 12]}{pitch / 12 - 1}" }

pub fn hertz(pitch: Int) -> F64 { 440.0 * 2.0.pow(F64(pitch - 69) / 12.0) }

fn names_in(key: Key) -> Text {
  List.filled_by(8, degree => pitch_name(key.pitch(degree))).join(" ")
}

expect names_in(Key { root: 9, scale: :minor_pentatonic }) == "A3 C4 D4 E4 G4 A4 C5 D5"
expect names_in(Key { root: 0, scale: :major_pentatonic }) == "C4 D4 E4 G4 A4 C5 D5 E5"
expect names_in(Key { root: 2, scale: :dorian }) == "D4 E4 F4 G4 A4 B4 C5 D5"
expect names_in(Key { root: 5, scale: :lydian }) == "F4 G4 A4 B4 C5 D5 E5 F5"
expect names_in(Key { root: 9, scale: :hirajoshi }) == "A3 B3 C4 E4 F4 A4 B4 C5"
expect hertz(69) == 440.0 and hertz(57) == 220.0
