// What a person can do to the open groove. Each goes in the history, and some move the selection.
import ./groove { Arrangement, Groove }
import ./history { Deed, Direction }
import ./library { Kept }
import ./presets { Preset }
import ./saves
import ./section { Section }
import ./selection
import ./studio { Version }
import ./wave

// Makes part of a drag, which `history.settle` ends.
pub fn adjust(make_change: fn(edit Groove)) {
  var changed = copy studio.groove
  make_change(edit changed)
  history.drag_to(changed, selection.place)
}

// Makes a change that's a step to undo by itself.
pub fn change(make_change: fn(edit Groove)) {
  history.settle()
  adjust(make_change)
  history.settle()
}

// These are `adjust` and `change` for the selected section.
pub fn adjust_section(make_change: fn(edit Section)) {
  adjust(it => it.edit_section(selection.place, make_change))
}

pub fn change_section(make_change: fn(edit Section)) {
  history.settle()
  adjust_section(make_change)
  history.settle()
}

pub fn make_wave() {
  street = selection.route
  change_section(it => wave.make_wave(edit it, street))
}

// It's a step to undo even if it only swaps two sections that are alike.
pub fn arrange(arrangement: Arrangement) {
  history.settle()
  var changed = copy studio.groove
  to = changed.arrange(arrangement, selection.place)
  history.record(studio.version, :arrangement(from: selection.place, to: to))
  studio.save_edit(changed)
  selection.select_section(to)
}

// Opens a preset or a link, or else the one of the person's own that's given.
pub fn open(chosen: Groove, own: Kept?) {
  selection.select_section(0)

  // Another tab may have saved a different one as open.
  if chosen == studio.groove and own?.id == saves.own?.id { return studio.show(studio.version) }
  history.record(studio.version, :opening)
  studio.show(Version(chosen, own))
}

pub fn rename(name: Str) {
  if saves.own is none or saves.own?.name == name { return }
  record_as_shown(:rename)
  studio.rename(name)
}

pub fn delete() {
  if saves.own is none { return }
  selection.select_section(0)
  record_as_shown(:delete)
  studio.remove_and_show(Preset.morning_commute.groove())
}

// Undo takes this step back to the name and the place that the menu shows now.
fn record_as_shown(deed: Deed) {
  history.settle()
  studio.accept_shown_name()
  history.record(studio.bookmark(), deed)
}

// Undoes or redoes a step, and selects the section that differs. It returns what the step was.
pub fn retrace(direction: Direction) -> Deed? {
  deed = try history.retrace(direction)
  selection.select_section(match deed {
    :opening | :delete => 0
    :rename | :shared_edit => selection.place
    :section_edit(place) => place
    :arrangement(from, to) => if direction == :back { from } else { to }
  })

  deed
}
