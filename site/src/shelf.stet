// The grooves that a person has made.
import json { Json }
import ./groove { Groove }
import ./groove_code

must only panic explicitly

// The latest is last. They're kept as codes, so one that this version can't read stays as it is.
// Two pieces of work may pass through the same groove, so a code can be here twice.
pub type Shelf { codes: List<Text> }
pub Shelf is Json

pub fn Shelf.new(code: Str) -> Shelf {
  Shelf { codes: if code.is_empty() { [] } else { [code] } }
}

// Records an edit. It's from none if it began with a preset or a link, and to none if it's back at
// one.
pub fn Shelf.revise(edit self, from: Text?, to: Text?) {
  claim if to is some(code) { @codes.last() == code }

  // No groove but the edited one is lost.
  claim every code in old @codes { from == code or @codes.has(code) }

  if from is some(code) and @codes.find(code) is some(at) { _ = @codes.remove(at) }
  if to is some(code) { @codes.push(code) }
}

// Each groove once, with the latest first.
pub fn Shelf.grooves(self) -> List<Groove> {
  var found = List<Groove>()
  for code in reverse @codes {
    if groove_code.decode(code) is some(groove) and not found.has(groove) { found.push(groove) }
  }

  found
}
