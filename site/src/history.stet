// Undo and Redo, for which a whole drag is one step.
import extra/undo
import ./groove { Groove }
import ./studio { Version }

pub type Direction = back | forward

// What a step did.
pub type Deed =
  | opening
  | delete
  | rename
  | shared_edit
  | section_edit(place: Size)
  // These are the places that were selected before and after it.
  | arrangement(from: Size, to: Size)

// A delete opens Morning Commute.
pub fn Deed.opens_a_groove(self) -> Bool { self is :opening | :delete }

// The deeds on either side of a version: the one that made it, and one that was undone back to it.
data Deeds { back: Deed? = none, forward: Deed? = none }
data Stop { version: Version, deeds: Deeds }

// The open version has these deeds, and every other is a stop.
var deeds = Deeds {}
var stops = undo.History<Stop>.new()

// The drag that's under way, if there is one.
data Drag { start: Version, deed: Deed }
var drag: Drag? = none

// It counts as a step already, unless it's back where it began.
live unsettled = if @drag?.start.groove == studio.groove { none } else { @drag }

// What Undo or Redo would take, if there's anything.
pub fn next_deed(direction: Direction) -> Deed? {
  match direction {
    :back => @unsettled?.deed else (if @stops.can_undo() { @deeds.back } else { none })
    :forward => if @unsettled is none { @deeds.forward } else { none }
  }
}

// Adds a step, which Undo takes back to `before`.
pub fn record(before: Version, deed: Deed) {
  @stops.record(Stop { version: before, deeds: @deeds })
  @deeds = Deeds { back: deed }
}

// Makes part of a drag, in the section at `place` or in what they all share. It's heard and saved
// at once, since a browser doesn't always say when a drag has ended.
pub fn drag_to(changed: Groove, place: Size) {
  if changed == studio.groove { return }

  start = @drag?.start else studio.version
  is_shared = changed.sections == start.groove.sections
  @drag = Drag { start, deed: if is_shared { :shared_edit } else { :section_edit(place) } }
  if changed == start.groove { studio.move_to(start) } else { studio.save_edit(changed) }
}

// Ends any drag, as one step.
pub fn settle() {
  if @unsettled is some(ended) { record(ended.start, ended.deed) }
  @drag = none
}

// Undoes or redoes a step, and returns what it was.
pub fn retrace(direction: Direction) -> Deed? {
  settle()
  deed = try next_deed(direction)
  var stop = Stop { version: studio.bookmark(), deeds: @deeds }
  match direction {
    :back => {
      @stops.undo(edit stop)
      stop.deeds.forward = deed
    }
    :forward => @stops.redo(edit stop)
  }

  @deeds = stop.deeds
  match deed {
    :opening => studio.show(stop.version)
    :rename => studio.rename(stop.version.own?.kept.name else panic("a renamed groove has no name"))
    else => studio.move_to(stop.version)
  }

  deed
}
