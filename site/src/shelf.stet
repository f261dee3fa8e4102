// What the page saved before grooves had names. It's only read, for the Library to take over.
import json { Json }

must only panic explicitly

// The latest is last, and a code can be here twice.
pub type Shelf { pub readonly codes: List<Text> }
pub Shelf is Json

pub fn Shelf.new(code: Str) -> Shelf {
  Shelf { codes: if code.is_empty() { [] } else { [code] } }
}
