// The groove that's being composed, its history, and the part of it that's selected.
import storage
import extra/undo
import ./groove { Groove }
import ./groove_code
import ./presets { Preset }
import ./signal { Signal, steps_per_bar }
import ./streets { Crossing, Street }
import ./wave

// The latest edit is kept apart from what's open, so that trying a preset or a link doesn't lose
// it.
live saved_open = storage.slot("open-groove", "")
live saved_edit = storage.slot("latest-edit", "")
pub live latest_edit = groove_code.decode(@saved_edit.value)

pub var groove: Groove = groove_code.decode(@saved_open.value) else Preset.morning_commute.groove()
var history = undo.History<Groove>.new()

// Undo can come back to a groove that was only opened, which isn't an edit. The one that the page
// starts with may have been opened before a reload.
var opened: List<Groove> = if @latest_edit == @groove { [] } else { [@groove] }

// The groove as it was before the drag that's under way, if there is one.
var before_drag: Groove? = none

pub live can_undo = @history.can_undo()
pub live can_redo = @history.can_redo()

// The selected crossing is always on the selected route.
pub var route = Street.main
pub var crossing = Crossing.main_depot

tested claim @crossing.is_on(@route)

pub fn select_route(street: Street) {
  settle()
  @route = street
  if not @crossing.is_on(street) { @crossing = street.crossings()[0] }
}

pub fn select_crossing(chosen: Crossing) {
  settle()
  @crossing = chosen
  if not chosen.is_on(@route) { @route = chosen.east_west }
}

// Makes part of a drag. It's heard at once, and `settle` makes the whole drag one step to undo.
pub fn adjust(make_change: fn(edit Groove)) {
  var changed = copy @groove
  make_change(edit changed)
  if @before_drag is none { @before_drag = @groove }
  @groove = changed
}

pub fn settle() {
  before = @before_drag.take() else return
  if before == @groove { return }
  @history.record(before)
  save_edit()
}

fn save_edit() {
  code = groove_code.encode(@groove)
  @saved_open.set(code)
  if Preset.matching(@groove) is none and not @opened.has(@groove) { @saved_edit.set(code) }
}

pub fn open(chosen: Groove) {
  settle()
  if @latest_edit != chosen { @opened.push(chosen) }
  @history.change(edit @groove, it => it = chosen)
  @saved_open.set(groove_code.encode(chosen))
}

// Makes a change that's a step to undo by itself.
pub fn change(make_change: fn(edit Groove)) {
  settle()
  adjust(make_change)
  settle()
}

pub fn go_back() {
  settle()
  if @history.undo(edit @groove) { save_edit() }
}

pub fn go_forward() {
  settle()
  if @history.redo(edit @groove) { save_edit() }
}

pub fn make_wave() {
  street = @route
  change(it => wave.make_wave(edit it, street))
}

// Both greens start on an eighth note and last at least five steps, so the result has a beat.
pub fn shuffle_lights() {
  change(it => {
    for edit timing in it.signals {
      timing = Signal {
        offset: 2 * Random.below(steps_per_bar / 2),
        split: 5 + 2 * Random.below(3),
      }
    }
  })
}
