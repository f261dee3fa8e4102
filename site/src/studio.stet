// The open groove, and what each change to it does to the person's own grooves. The views read it
// here, and change it through edits.stet, which puts each change in the history.
import page
import ./groove { Groove }
import ./groove_code
import ./library { Entry, Kept }
import ./presets { Preset }
import ./saves

// A groove as this tab left it. A preset or a link isn't the person's own until they edit it.
//
// Unlike `saves.own`, a version doesn't follow what other tabs do. Undo and Redo take a groove or a
// name away only if the library still has it just so, and that's how another tab's rename is kept.
pub data Version { groove: Groove, own: Entry? }

pub fn Version.new(groove: Groove, own: Kept?) -> Version {
  Version { groove, own: own.map(Entry.new) }
}

pub var version = last_open()
pub live groove = @version.groove
pub live preset = if @version.own is none { Preset.matching(@groove) } else { none }

fn last_open() -> Version {
  (found, own) = saves.last_open()
  Version(found, own)
}

// Every change of groove ends here, so that a reload opens what shows.
pub fn show(next: Version) {
  saves.set_open(next.groove, next.own?.kept)
  @version = next
}

// Changes the music. The first edit of a preset or a link makes it a new groove of the person's
// own.
pub fn save_edit(changed: Groove) {
  if @version.own is not none { return move_to(Version { ..@version, groove: changed }) }

  (id, stem, code) =
    (page.uuid(), "{@preset?.title else "Shared"} edit", groove_code.encode(changed))
  show(Version(changed, saves.change_library(it => it.begin(id, stem, code))))
}

// Goes to another version of the same work, and makes the library match.
pub fn move_to(next: Version) {
  entry = next.own else return remove_and_show(next.groove)
  spare_id = page.uuid()
  if saves.own is some(before) {
    code = groove_code.encode(next.groove)
    revised = saves.change_library(it => it.revise(before, code, spare_id))
    show(Version(next.groove, Kept { ..revised, name: entry.kept.name }))
  } else {
    show(Version(next.groove, saves.change_library(it => it.put_back(entry, spare_id))))
  }
}

pub fn remove_and_show(next: Groove) {
  own = own_as_left()
  saves.change_library(it => it.remove(own))
  show(Version(next, none))
}

pub fn rename(name: Text) {
  (own, spare_id) = (own_as_left(), page.uuid())
  show(Version(@groove, saves.change_library(it => it.rename(own, name, spare_id))))
}

fn own_as_left() -> Kept {
  @version.own?.kept else panic("the open groove isn't the person's own")
}

// A person who renames or deletes a groove means the one that shows, whichever tab named it.
pub fn accept_shown_name() { @version = Version(@groove, saves.own) }

// The open version with its present place in the menu, in case it has to be put back there.
pub fn bookmark() -> Version {
  Version { ..@version, own: @version.own.map(it => saves.library.entry_of(it.kept)) }
}
