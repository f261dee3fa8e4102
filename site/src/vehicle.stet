// The kinds of car, and the instrument that each one plays.

// `octave` shifts a crossing's pitch into the instrument's own range.
pub table Vehicle | title: Str | instrument: Str  | octave: Int {
  taxi            | "Taxi"     | "marimba"        | 0
  coupe           | "Coupé"    | "electric piano" | 0
  scooter         | "Scooter"  | "bells"          | 1
  van             | "Van"      | "guitar"         | -1
  bus             | "Bus"      | "bass"           | -2
  truck           | "Truck"    | "drums"          | -2
  sweeper         | "Sweeper"  | "shaker"         | 2
}
