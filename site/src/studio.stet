// The groove that's being composed, and its history.
import page
import extra/undo
import ./groove { Arrangement, Groove }
import ./groove_code
import ./library { Entry, Kept }
import ./presets { Preset }
import ./saves
import ./section { Section }
import ./selection
import ./wave

// One step of the history. A preset or a link isn't the person's own until they edit it. `own` has
// the name as this tab left it, so that Undo can tell if another has renamed it since.
data Version { groove: Groove, own: Entry?, deed: Deed = :opening }

// What made a version from the one before.
pub type Deed =
  | opening
  | delete
  | rename
  | shared_edit
  | section_edit(place: Size)
  // These are the places that were selected before and after it.
  | arrangement(from: Size, to: Size)

// A delete opens Morning Commute.
fn Deed.opens_a_groove(self) -> Bool { self is :opening | :delete }

var version = last_open()
var history = undo.History<Version>.new()
pub live groove = @version.groove
pub live preset = if @version.own is none { Preset.matching(@groove) } else { none }

fn last_open() -> Version {
  (found, kept) = saves.last_open()
  Version { groove: found, own: kept.map(Entry.new) }
}

// The version from before the drag that's under way, if there is one.
var before_drag: Version? = none

live is_unsettled = @before_drag is some(before) and before.groove != @groove
pub live can_undo = @is_unsettled or @history.can_undo()
pub live can_redo = not @is_unsettled and @history.can_redo()

// Makes part of a drag, and `settle` makes the whole drag one step to undo. It's heard and saved at
// once, since a browser doesn't always say when a drag has ended.
pub fn adjust(make_change: fn(edit Groove)) {
  var changed = copy @groove
  make_change(edit changed)
  if changed == @groove { return }

  start = @before_drag else @version
  @before_drag = start
  if changed == start.groove { return move_to(start) }
  is_shared = changed.sections == start.groove.sections
  save_edit(changed, if is_shared { :shared_edit } else { :section_edit(selection.place) })
}

fn save_edit(changed: Groove, deed: Deed) {
  next = Version { ..@version, groove: changed, deed }
  if saves.own is not none { return move_to(next) }

  (id, stem, code) =
    (page.uuid(), "{@preset?.title else "Shared"} edit", groove_code.encode(changed))
  show(Version { ..next, own: Entry(saves.change_library(it => it.begin(id, stem, code))) })
}

pub fn settle() {
  before = @before_drag.take() else return
  if before.groove != @groove { @history.record(before) }
}

// Goes to a version with other music, and changes the person's own groove to match.
fn move_to(next: Version) {
  spare_id = page.uuid()
  match (@version.own?.kept, next.own) {
    (some(_), some(after)) => {
      before = saves.own else panic("an own groove has a name")
      code = groove_code.encode(next.groove)
      revised = saves.change_library(it => it.revise(before, code, spare_id))
      show(Version { ..next, own: Entry(Kept { ..revised, name: after.kept.name }) })
    }
    (some(before), none) => {
      saves.change_library(it => it.remove(before))
      show(next)
    }
    (none, some(after)) =>
      show(Version { ..next, own: Entry(saves.change_library(it => it.put_back(after, spare_id))) })
    (none, none) => show(next)
  }
}

// Goes to a version with another name.
fn rename_as(next: Version) {
  (some(before), some(after)) =
    (@version.own?.kept, next.own) else panic("only an own groove has a name")
  spare_id = page.uuid()
  renamed = saves.change_library(it => it.rename(before, after.kept.name, spare_id))
  show(Version { ..next, own: Entry(renamed) })
}

// The open version with its groove's present place in the menu, for a step that may take it out.
fn located() -> Version {
  Version { ..@version, own: @version.own.map(it => saves.library.entry_of(it.kept)) }
}

// Every change of groove goes through here, so that a reload opens what shows.
fn show(next: Version) {
  saves.set_open(next.groove, next.own?.kept)
  @version = next
}

// Opens a preset or a link, or else the one of the person's own that's given.
pub fn open(chosen: Groove, kept: Kept?) {
  selection.select_section(0)

  // Another tab may have saved a different one as open.
  if chosen == @groove and kept?.id == saves.own?.id { return show(@version) }
  @history.record(@version)
  show(Version { groove: chosen, own: kept.map(Entry.new) })
}

pub fn rename(to: Str) {
  before = copy saves.own else return
  if before.name == to { return }
  record_named(before)
  rename_as(Version { groove: @groove, own: Entry(Kept { ..before, name: to }), deed: :rename })
}

pub fn delete() {
  before = copy saves.own else return
  selection.select_section(0)
  record_named(before)
  move_to(Version { groove: Preset.morning_commute.groove(), own: none, deed: :delete })
}

// Makes a step that Undo takes back to the name that showed, whichever tab gave it.
fn record_named(before: Kept) {
  settle()
  @version.own = Entry(before)
  @history.record(located())
}

// Makes a change that's a step to undo by itself.
pub fn change(make_change: fn(edit Groove)) {
  settle()
  adjust(make_change)
  settle()
}

// These are `adjust` and `change` for the selected section.
pub fn adjust_section(make_change: fn(edit Section)) {
  adjust(it => it.edit_section(selection.place, make_change))
}

pub fn change_section(make_change: fn(edit Section)) {
  settle()
  adjust_section(make_change)
  settle()
}

// It's a step to undo even if it only swaps two sections that are alike.
pub fn arrange(arrangement: Arrangement) {
  settle()
  var changed = copy @groove
  to = changed.arrange(arrangement, selection.place)
  @history.record(@version)
  save_edit(changed, :arrangement(from: selection.place, to: to))
  selection.select_section(to)
}

// These return what they undid or redid, if there was anything. A held key's repeat stops short of
// an opening or a delete.
pub fn go_back(is_repeat: Bool) -> Deed? {
  settle()
  if is_repeat and @version.deed.opens_a_groove() { return none }
  var earlier = located()
  if not @history.undo(edit earlier) { return none }
  retrace(earlier, copy @version.deed, is_undo: true)
}

pub fn go_forward(is_repeat: Bool) -> Deed? {
  settle()
  var later = located()
  if not @history.redo(edit later) { return none }
  if is_repeat and later.deed.opens_a_groove() {
    @history.undo(edit later)
    return none
  }

  retrace(later, later.deed, is_undo: false)
}

// Goes to the next version either way in the history, and selects the section that differs.
fn retrace(next: Version, deed: Deed, is_undo: Bool) -> Deed {
  match deed {
    :opening => show(next)
    :rename => rename_as(next)
    else => move_to(next)
  }

  place = match deed {
    :opening | :delete => 0
    :rename | :shared_edit => selection.place
    :section_edit(changed) => changed
    :arrangement(from, to) => if is_undo { from } else { to }
  }

  selection.select_section(place)
  deed
}

pub fn make_wave() {
  street = selection.route
  change_section(it => wave.make_wave(edit it, street))
}
