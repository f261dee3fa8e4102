// The groove that's being composed, its history, and the part of it that's selected.
import storage
import extra/undo
import ./groove { Groove }
import ./groove_code
import ./presets { Preset }
import ./shelf { Shelf }
import ./signal { Signal, steps_per_bar }
import ./streets { Crossing, Street }
import ./wave

// A person's own grooves are kept apart from what's open, so that trying a preset or a link doesn't
// lose them. An earlier version of the page kept just one, as "latest-edit".
live saved_open = storage.slot("open-groove", "")
live only_edit = storage.slot("latest-edit", "")
live saved_edits = storage.slot("edits", Shelf(@only_edit.value))

// The latest is first.
pub live own_grooves = @saved_edits.value.grooves()

// One step of the history. Opening a groove begins a new `piece` of work, so two steps of the same
// piece differ by an edit. A preset or a link isn't the person's own until they edit it.
data Version { groove: Groove, piece: Int, is_own: Bool }

var version = opened(groove_code.decode(@saved_open.value) else Preset.morning_commute.groove(), 0)
var history = undo.History<Version>.new()
pub live groove = @version.groove

// The version from before the drag that's under way, if there is one.
var before_drag: Version? = none

live is_unsettled = @before_drag is some(before) and before != @version
pub live can_undo = @is_unsettled or @history.can_undo()
pub live can_redo = not @is_unsettled and @history.can_redo()

// The selected crossing is always on the selected route.
pub var route = Street.main
pub var crossing = Crossing.main_depot

tested claim @crossing.is_on(@route)

pub fn select_route(street: Street) {
  settle()
  @route = street
  if not @crossing.is_on(street) { @crossing = street.crossings()[0] }
}

pub fn select_crossing(chosen: Crossing) {
  settle()
  @crossing = chosen
  if not chosen.is_on(@route) { @route = chosen.east_west }
}

// Makes part of a drag, and `settle` makes the whole drag one step to undo. It's heard and saved at
// once, since a browser doesn't always say when a drag has ended.
pub fn adjust(make_change: fn(edit Groove)) {
  var changed = copy @groove
  make_change(edit changed)
  if changed == @groove { return }

  start = @before_drag else @version
  @before_drag = start
  if changed == start.groove { return move_to(start) }
  move_to(Version { ..start, groove: changed, is_own: Preset.matching(changed) is none })
}

pub fn settle() {
  before = @before_drag.take() else return
  if before != @version { @history.record(before) }
}

// Every change of groove goes through here, so that what shows is always saved.
fn move_to(next: Version) {
  if next.piece == @version.piece {
    (from, to) = (@version.own_code(), next.own_code())
    @saved_edits.change(it => it.revise(from, to))
  }

  @saved_open.set(groove_code.encode(next.groove))
  @version = next
}

fn Version.own_code(self) -> Text? {
  if @is_own { groove_code.encode(@groove) } else { none }
}

fn opened(chosen: Groove, piece: Int) -> Version {
  Version { groove: chosen, piece, is_own: @own_grooves.has(chosen) }
}

pub fn open(chosen: Groove) {
  settle()

  // Another tab may have saved a different one as open.
  if chosen == @groove { return @saved_open.set(groove_code.encode(chosen)) }
  @history.record(@version)
  move_to(opened(chosen, @version.piece + 1))
}

// Makes a change that's a step to undo by itself.
pub fn change(make_change: fn(edit Groove)) {
  settle()
  adjust(make_change)
  settle()
}

pub fn go_back() {
  settle()
  var earlier = copy @version
  if @history.undo(edit earlier) { move_to(earlier) }
}

pub fn go_forward() {
  settle()
  var later = copy @version
  if @history.redo(edit later) { move_to(later) }
}

pub fn make_wave() {
  street = @route
  change(it => wave.make_wave(edit it, street))
}

// Both greens start on an eighth note and last at least five steps, so the result has a beat.
pub fn shuffle_lights() {
  change(it => {
    for edit timing in it.signals {
      timing = Signal {
        offset: 2 * Random.below(steps_per_bar / 2),
        split: 5 + 2 * Random.below(3),
      }
    }
  })
}
