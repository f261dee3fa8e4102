import random
import test_tabs { BrowserTab, css, open_tab, role }
import ./groove { Groove }
import ./helpers {
  add_copy, choose, groove_name, is_playing, own_names, rename_to, saved_song, section_count,
}
import ./listening { Listener }
import ./songs { verse_and_chorus_code }
import ./speaker { Speaker }

with test_tabs, Speaker = Listener {}

fn tab_to(tab: BrowserTab, target: Str) {
  for _ in 0..60 {
    tab.press("tab")
    if tab.is_focused(target) { return }
  }

  panic("Tab never gets there")
}

test "the keys do what the help says" {
  tab = open_tab("/")
  tab.press("space")
  expect tab.is_visible("Pause")
  tab.press("2")
  tab.press("w")
  expect tab.texts(css("h2")) == ["Harbor Road"] and tab.is_disabled("Make a green wave")
  tab.press("ctrl+z")
  expect tab.is_enabled("Make a green wave")
  tab.press("ctrl+shift+z")
  expect tab.is_disabled("Make a green wave")
  tab.press("s")
  tab.press("l")
  expect tab.is_checked("Solo") and tab.is_visible("Back to the traffic")
  tab.press("?")
  tab.click("Close")
}

test "Space on a control works that control alone" {
  tab = open_tab("/")
  tab.press_in("Solo", "space")
  expect tab.is_checked("Solo") and tab.is_visible("Play")
  tab.press_in("Play", "space")
  expect tab.is_visible("Pause")
}

test "Space after a click or a choice with the mouse plays or pauses, and doesn't repeat it" {
  tab = open_tab("/")
  for _ in 0..2 { add_copy(tab) }
  tab.click("Remove the section")
  tab.press("space")
  expect section_count(tab) == 2 and is_playing(tab)
  tab.click("Pin")
  tab.press("space")
  expect tab.is_checked("Pin") and not is_playing(tab)
  choose(tab, "Night Bus")
  tab.press("space")
  expect is_playing(tab) and tab.count(role(:menu)) == 0
}

test "Space works a button that Tab has reached, and is typed in a name" {
  tab = open_tab("/")
  tab_to(tab, role(:button, "Add a copy of the section"))
  tab.press("space")
  expect section_count(tab) == 2 and not is_playing(tab)
  choose(tab, "Rename…")
  tab.click("Name")
  tab.type("Name", "My song")
  tab.press("enter")
  expect groove_name(tab) == "My song" and not is_playing(tab)
}

fn open_busy_page() -> BrowserTab {
  tab = open_tab("/")
  tab.set_frame_rate(10)
  for _ in 0..4 { add_copy(tab) }
  for _ in 0..2 { tab.click("Shuffle the lights") }
  tab.click("Undo")
  for _ in 0..2 { tab.click(css("header .play")) }
  tab
}

fn all_but_play(tab: BrowserTab) -> (Text, Text?) {
  (tab.screen().replace("[Pause]", "[Play]"), tab.stored(:local, "grooves"))
}

fn expect_space_only_plays(tab: BrowserTab) {
  (was_playing, before) = (is_playing(tab), all_but_play(tab))
  tab.key_down("space")
  tab.key_repeat("space")
  tab.key_up("space")
  expect is_playing(tab) != was_playing and all_but_play(tab) == before
  expect tab.count(css("select:open")) == 0
}

// It finds the controls on the page, so it also tries any that's added later. The keyboard has the
// focus before each, and what a control opens is closed again.
test "after a click or a tap on any control, Space plays or pauses and does nothing else" {
  set_time_limit(600s)
  is_touch = each(false, true)
  controls =
    each("button", "input, select, label > span", "[role=menu] button", ".stack .slider > *")
  tab = open_busy_page()
  for at in 0..50 {
    tab.focus(role(:button, "Start over with fresh traffic"))
    if controls.starts_with("[role=menu]") { tab.press_in(css("#grooves"), "enter") }
    if controls.starts_with(".stack") { tab.press_in(css("#feel"), "enter") }
    boxes = tab.bounding_boxes(css(controls)).reversed()
    box = boxes.get(at) else break
    main = tab.bounding_box(css("main"))
    (x, y) = (box.x + box.width / 2.0 - main.x, box.y + box.height / 2.0 - main.y)
    if is_touch {
      tab.finger_down(css("main"), x, y)
      tab.finger_up()
    } else {
      tab.point_at(css("main"), x, y)
      tab.pointer_down()
      tab.pointer_up()
    }

    if tab.count(css("[role=menu], dialog, select:open")) > 0 { tab.press("escape") }
    expect_space_only_plays(tab)
    if tab.count(css(".stack")) > 0 { tab.press("escape") }
  }
}

test "other keys don't hand Space back to what was clicked, unless they move the focus" {
  set_time_limit(120s)
  tab = open_busy_page()
  tab.click("Remove the section")
  for key in ["w", "ctrl+z", "down", "?", "tab", "escape"] { tab.press(key) }
  expect_space_only_plays(tab)
  for key in ["tab", "shift+tab", "space"] { tab.press(key) }
  expect section_count(tab) == 3 and is_playing(tab)
}

test "Space is left to an open menu or dialog, and to a control that the keyboard came to" {
  set_time_limit(120s)
  tab = open_tab("/")
  tab.click(css("#grooves"))
  for key in ["down", "down", "space"] { tab.press(key) }
  expect groove_name(tab) == "Sunday Drive"
  tab.press("space")
  expect tab.count(role(:menu)) == 1
  tab.press("escape")

  tab.click("How it works")
  tab.press("space")
  expect tab.count(css("dialog")) == 0
  tab.click("Harbor")
  for key in ["right", "space"] { tab.press(key) }
  expect tab.texts(css("h2")) == ["Garden Lane"] and not is_playing(tab)

  tab.click(css("#feel"))
  tab_to(tab, role(:field, "Scale"))
  tab.press("space")
  expect tab.count(css("select:open")) == 1 and not is_playing(tab)
}

// Holds the last key down, with the others as its modifiers.
fn hold(tab: BrowserTab, keys: [Str], repeats: Int = 30) {
  for key in keys { tab.key_down(key) }
  for _ in 0..repeats { tab.key_repeat(keys[keys.size - 1]) }
  for key in reverse keys { tab.key_up(key) }
}

test "a held key doesn't switch back and forth" {
  tab = open_tab("/")
  tab.key_down("space")
  tab.key_repeat("space")
  tab.key_up("space")
  expect tab.is_visible("Pause")
}

test "a held Undo or Redo goes through the open groove's steps, and only a press goes past them" {
  set_time_limit(120s)
  tab = open_tab("/")
  choose(tab, "Night Bus")
  tab.click("Shuffle the lights")
  night_bus = saved_song(tab)
  choose(tab, "Rush Hour")
  for _ in 0..2 { tab.click("Shuffle the lights") }
  rush_hour = saved_song(tab)

  hold(tab, ["ctrl", "z"])
  expect groove_name(tab) == "Rush Hour" and own_names(tab) == ["Night Bus edit 1"]
  hold(tab, ["ctrl", "z"])
  expect groove_name(tab) == "Night Bus edit 1" and saved_song(tab) == night_bus
  hold(tab, ["ctrl", "shift", "z"])
  expect groove_name(tab) == "Rush Hour" and own_names(tab) == ["Night Bus edit 1"]
  hold(tab, ["ctrl", "shift", "z"])
  expect groove_name(tab) == "Rush Hour edit 1" and saved_song(tab) == rush_hour
  expect own_names(tab) == ["Rush Hour edit 1", "Night Bus edit 1"] and tab.is_disabled("Redo")
}

test "a held Undo or Redo goes through a rename, and only a press goes past a delete" {
  set_time_limit(120s)
  tab = open_tab("/")
  choose(tab, "Night Bus")
  tab.click("Shuffle the lights")
  rename_to(tab, "Keeper")
  choose(tab, "Delete")
  tab.click("Shuffle the lights")
  for (is_undo, name) in [
    (true, "Morning Commute"), (true, "Keeper"), (true, "Night Bus"), (false, "Keeper"),
    (false, "Morning Commute"),
  ] {
    if is_undo { hold(tab, ["ctrl", "z"]) } else { hold(tab, ["ctrl", "shift", "z"]) }
    expect groove_name(tab) == name
    expect own_names(tab) == (if name == "Keeper" { ["Keeper"] } else { [] })
  }
}

// What shows after a step of a session, and whether that step opened or deleted a groove.
data Step { name: Text, song: Groove, is_opening: Bool }

fn draw_session(tab: BrowserTab, edit dice: random.Rng) -> List<Step> {
  tab.click("Shuffle the lights")
  tab.click("Undo")
  var steps: List<Step> = [
    Step { name: groove_name(tab), song: saved_song(tab), is_opening: false },
  ]
  for i in 0..14 {
    (name, kind) = (groove_name(tab), dice.below(7))
    is_own = name.contains("edit")
    match kind {
      0 => choose(tab, if name == "Night Bus" { "Rush Hour" } else { "Night Bus" })
      1 if is_own => choose(tab, "Delete")
      2 if is_own => rename_to(tab, "Renamed edit {i}")
      3 => tab.click("Pin")
      4 if section_count(tab) < 8 => add_copy(tab)
      else => tab.click("Shuffle the lights")
    }

    is_opening = kind == 0 or (kind == 1 and is_own)
    steps.push(Step { name: groove_name(tab), song: saved_song(tab), is_opening })
  }

  steps
}

// Enter on the button is a held key too.
test "in any session, a held key takes one step, and then only the same groove's edits" {
  set_time_limit(120s)
  var dice = random.new(each(0..6))
  tab = open_tab("/")
  steps = draw_session(tab, edit dice)
  var at = steps.size - 1
  for _ in 0..16 {
    is_undo = at == steps.size - 1 or (at > 0 and dice.chance(0.65))
    repeats = [0, 1, 2, 15][dice.below(4)]
    if dice.chance(0.3) {
      tab.focus(role(:button, if is_undo { "Undo" } else { "Redo" }))
      hold(tab, ["enter"], repeats: repeats)
    } else if is_undo {
      hold(tab, ["ctrl", "z"], repeats: repeats)
    } else {
      hold(tab, ["ctrl", "shift", "z"], repeats: repeats)
    }

    ahead: List<Step> = if is_undo { steps[1..at + 1].reversed() } else { steps[at + 1..] }
    edits = ahead.find_where(it => it.is_opening) else ahead.size
    taken = max(1, min(edits, 1 + repeats))
    at += if is_undo { -taken } else { taken }
    expect (groove_name(tab), saved_song(tab)) == (steps[at].name, steps[at].song)
  }
}

test "once another groove has opened, a key that's still held doesn't change it" {
  set_time_limit(120s)
  tab = open_tab("/")
  (control, modifier, key) = each(
    ("Pitch", "ctrl", "z"),
    ("Undo", "", "enter"),
    ("Shuffle the lights", "", "enter"),
    ("Green from", "", "right"),
  )
  for _ in 0..2 { tab.click("Shuffle the lights") }
  target = css("[aria-label='{control}']")
  tab.focus(target)
  if modifier != "" { tab.key_down(modifier) }
  tab.key_down(key)

  tab.visit("/#{verse_and_chorus_code}")
  tab.click(role(:button, "Shuffle the lights"))
  before = tab.stored(:local, "grooves")
  tab.focus(target)
  tab.key_repeat(key)
  expect groove_name(tab) == "Shared edit 1" and tab.stored(:local, "grooves") == before
}
