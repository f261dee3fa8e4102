// The grooves that a person has made.
import json { Json }
import ./groove { Groove }
import ./groove_code
import ./shelf { Shelf }

must only panic explicitly

// Only the id tells grooves apart, since two may have the same name or the same music. The music is
// kept as a code, so one that this version can't read stays as it is. `edited_at` counts edits.
pub data Kept { id: Text, name: Text, code: Text, edited_at: Int }
pub Kept is Json

pub type Library {
  kept: List<Kept> = [],
  edit_count: Size = 0,
  // The codes that have been taken over from the Shelf.
  adopted: List<Text> = [],
}

pub Library is Json

pub fn Library.new() -> Library { Library {} }

// Those that can be read, with the latest edited first.
pub fn Library.grooves(self) -> List<(Kept, Groove)> {
  claim every groove in @kept {
    if @is_latest(groove) and groove_code.decode(groove.code) is not none {
      result.first()?.0 == groove
    }
  }

  @latest_first().filter_map(it => (it, try groove_code.decode(it.code)))
}

fn Library.latest_first(self) -> List<Kept> {
  claim every groove in @kept {
    if @is_latest(groove) { result.first() == groove }
  }

  @kept.sorted_by(it => it.edited_at).reversed()
}

spec fn Library.is_latest(self, groove: Kept) -> Bool {
  @kept.has(groove)
    and every other in @kept { other == groove or other.edited_at < groove.edited_at }
}

// Undo can put back a groove that's ahead of the count, if the storage has been cleared or has lost
// a save since.
fn Library.count_edit(edit self) {
  claim @kept == old @kept and every groove in @kept { groove.edited_at < @edit_count }

  for groove in @kept {
    if groove.edited_at > @edit_count {
      @edit_count = Size.of(groove.edited_at) else panic("no page counts so many edits")
    }
  }

  @edit_count += 1
}

pub fn Library.name_of(self, id: Str) -> Text? { @kept.first_where(it => it.id == id)?.name }

// The lowest number that makes an unused name, when it's put after `stem`.
fn Library.free_number(self, stem: Str) -> Size {
  claim result >= 1 and not @kept.any(it => it.name == "{stem} {result}")
  claim every lower in 1..result { @kept.any(it => it.name == "{stem} {lower}") }

  names = Set.of(@kept.map(it => it.name))
  var number: Size = 1
  while names.has("{stem} {number}") { number += 1 }
  number
}

// Adds a new groove, as the latest.
pub fn Library.begin(edit self, id: Str, stem: Str, code: Str) -> Kept {
  claim @kept == old @kept + [result] and result.code == code
  claim result.name == "{stem} {old @free_number(stem)}"
  claim @is_latest(result)

  @count_edit()
  made = Kept { id, name: "{stem} {@free_number(stem)}", code, edited_at: @edit_count }
  @kept.push(made)
  made
}

// A groove with its place in the menu, so that it can be put back there. Its count of edits gives
// that place, except among grooves that two tabs have left with the same count.
pub type Entry { pub readonly kept: Kept, ties_above: List<Text> = [] }

pub fn Entry.new(kept: Kept) -> Entry { Entry { kept } }

// Finds a groove's present place, since a tab's own copy may have an older count of edits.
pub fn Library.entry_of(self, groove: Kept) -> Entry {
  at = @kept.find_where(it => it.is_same(groove)) else return Entry(groove)
  kept = @kept[at]
  ties = @kept[at + 1..].filter(it => it.edited_at == kept.edited_at)
  Entry { kept, ties_above: ties.map(it => it.id) }
}

// If another tab has taken the groove a different way, this one gets `spare_id`.
pub fn Library.put_back(edit self, entry: Entry, spare_id: Str) -> Kept {
  claim any at in 0..=(old @kept).size { @kept == (old @kept)[..at] + [result] + (old @kept)[at..] }
  claim every other: Kept {
    @kept.has(other) == (other == result or (old @kept).has(other))
  }

  claim result == Kept { ..entry.kept, id: result.id }
  claim result.id
    == (if (old @kept).any(it => it.id == entry.kept.id) { spare_id } else { entry.kept.id })

  groove = entry.kept
  placed = if @name_of(groove.id) is none { groove } else { Kept { ..groove, id: spare_id } }
  @kept.insert(@kept.find_where(it => entry.ties_above.has(it.id)) else @kept.size, placed)
  placed
}

// Takes a groove away, unless another tab has edited or renamed it since.
pub fn Library.remove(edit self, groove: Kept) {
  claim every other: Kept {
    @kept.has(other) == ((old @kept).has(other) and not other.is_same(groove))
  }

  @kept.retain(it => not it.is_same(groove))
}

fn Kept.is_same(self, other: Kept) -> Bool {
  @id == other.id and @name == other.name and @code == other.code
}

// Saves an edit, under whatever name the groove has by now.
pub fn Library.revise(edit self, groove: Kept, code: Str, spare_id: Str) -> Kept {
  claim @is_latest(result) and result.code == code
  claim result.name == (old @name_of(groove.id) else groove.name)

  // No groove is lost or changed but the edited one, and that only if no other tab has edited it.
  claim every other in old @kept {
    @kept.has(other) or (other.id == groove.id and other.code == groove.code)
  }

  // It takes the earlier version's place, and nothing else is added.
  claim every other in @kept {
    other == result
      or ((old @kept).has(other) and not other.is_same(Kept { ..groove, name: result.name }))
  }

  named = Kept { ..groove, name: @name_of(groove.id) else groove.name }
  @remove(named)
  @count_edit()
  @put_back(Entry(Kept { ..named, code, edited_at: @edit_count }), spare_id)
}

// If another tab has edited or renamed the groove since, that one stays and this is added.
pub fn Library.rename(edit self, groove: Kept, name: Str, spare_id: Str) -> Kept {
  claim result.name == name and result.code == groove.code

  // It's as recent as it was saved, however out of date `groove` is.
  claim if (old @kept).any(it => it.is_same(groove)) {
    (old @kept).any(it => it.is_same(groove) and it.edited_at == result.edited_at)
  }

  // Just that groove goes, and just the result is added.
  claim every other: Kept {
    @kept.has(other) == (other == result or ((old @kept).has(other) and not other.is_same(groove)))
  }

  var entry = @entry_of(groove)
  entry.kept.name = name
  @remove(groove)
  @put_back(entry, spare_id)
}

// Names each groove on the shelf, once. A tab that still runs the earlier page may add more at any
// time.
pub fn Library.adopt(edit self, shelf: Shelf) {
  claim every groove in old @kept { @kept.has(groove) }

  known = Set.of(@adopted)
  for at, code in shelf.codes {
    if known.has(code) or shelf.codes[at + 1..].has(code) { continue }
    if groove_code.decode(code) is none { continue }
    @adopted.push(code)
    _ = @begin(code, "Edit", code)
  }
}
