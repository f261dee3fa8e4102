// What a person may call a groove.
import unicode

pub const longest_name = 40

pub type Refusal = empty | too_long(characters: Int)

// A character is what a reader would count as one, such as a letter with its accent.
pub fn tidy_name(typed: Str) -> Text {
  name = unicode.trim(typed)
  characters = unicode.grapheme_count(name)
  if name.is_empty() { fail Refusal.empty }
  if characters > longest_name { fail Refusal.too_long(characters) }
  name
}

pub fn Refusal.reason(self) -> Text {
  match self {
    :empty => "A name can't be empty, or just spaces."
    :too_long(characters) =>
      "A name can have up to {longest_name} characters, and this has {characters}."
  }
}

expect tidy_name("\u{a0} Last  stop\u{3000}") == "Last  stop"
expect tidy_name("") fails Refusal.empty
expect tidy_name(" \t\u{a0}") fails Refusal.empty
expect tidy_name(" {"a".repeat(40)} ") == "a".repeat(40)
expect tidy_name("a".repeat(41)) fails Refusal.too_long(41)
expect tidy_name("🚕e\u{301}".repeat(20)) succeeds
