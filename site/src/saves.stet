// What the browser keeps, including the forms that earlier versions of the page saved.
import json { Json }
import storage
import ./groove { Groove }
import ./groove_code
import ./library { Kept, Library }
import ./presets { Preset }
import ./shelf { Shelf }

// A person's own grooves are kept apart from what's open, so that trying a preset or a link doesn't
// lose them.
live saved_open = storage.slot("open-groove", "")
live saved_opening = storage.slot("opened-as", Opening {})

live saved_library =
  storage.slot("grooves", Library(), on.outside_change: @own = with_saved_name(@own))

// Which of their own the open groove is, if any. An earlier page saved only "open-groove", so this
// counts only while the two have the same code.
data Opening { code: Text = "", own: Kept? = none }
Opening is Json

// Earlier pages kept just one groove, and then a list without names. Those slots are only read.
live only_edit = storage.slot("latest-edit", "")
live unnamed_edits = storage.slot("edits", Shelf(@only_edit.value))

pub live library = with_adopted(@saved_library.value, @unnamed_edits.value)

fn with_adopted(take saved: Library, unnamed: Shelf) -> Library {
  saved.adopt(unnamed)
  saved
}

pub fn change_library<R: Owned>(make_change: pure fn(edit Library) -> R) -> R {
  unnamed = copy @unnamed_edits.value
  @saved_library.change(it => {
    it.adopt(unnamed)
    make_change(edit it)
  })
}

// The latest is first.
pub live own_grooves = @library.grooves()

// Which of those is open in this tab, if any. It has the library's name for it, or the last one
// that it had there if another tab has deleted it.
pub var own = with_saved_name(last_open().1)

fn with_saved_name(kept: Kept?) -> Kept? {
  kept.map(it => Kept { ..it, name: @library.name_of(it.id) else it.name })
}

pub fn set_open(groove: Groove, kept: Kept?) {
  code = groove_code.encode(groove)
  @saved_open.set(code)
  @saved_opening.set(Opening { code, own: kept })
  @own = with_saved_name(kept)
}

// The groove that any tab showed last.
pub fn last_open() -> (Groove, Kept?) {
  code = @saved_open.value
  found = groove_code.decode(code) else return (Preset.morning_commute.groove(), none)
  opening = @saved_opening.value
  if opening.code == code { return (found, opening.own) }
  (found, @own_grooves.map(it => it.0).first_where(it => it.code == code))
}
