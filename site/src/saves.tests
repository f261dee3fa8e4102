import test_tabs { css, open_blank_tab, open_tab, role }
import ./helpers {
  choose, groove_name, kept_grooves, named_grooves, own_names, store_unnamed, tempo_and_key,
  top_row,
}
import ./songs { code_at, friends_link }

with test_tabs

test "a reload opens the preset that showed, and your groove is still in the menu" {
  tab = open_tab("/")
  tab.click("Make a green wave")
  choose(tab, "Night Bus")
  tab.reload()
  expect groove_name(tab) == "Night Bus"
  choose(tab, "Morning Commute edit 1")
  expect tab.value("Green from") == "11"
}

test "undoing back to a friend's groove leaves your own as it was, even after a reload" {
  tab = open_tab("/")
  tab.click("Make a green wave")
  tab.visit(friends_link)
  if each(false, true) { tab.reload() }
  choose(tab, "Night Bus")
  tab.click("Undo")
  expect tab.value("Green from") == "3"
  choose(tab, "Morning Commute edit 1")
  expect tab.value("Green from") == "11"
}

test "your groove is still the open one after a reload, an edit and its Undo" {
  tab = open_tab("/")
  tab.click("Make a green wave")
  tab.reload()
  tab.click("Shuffle the lights")
  tab.click("Undo")
  tab.click(css("#grooves"))
  expect tab.is_checked(role(:menuitemradio, "Morning Commute edit 1"))
}

test "when two tabs edit in turn, each keeps its own groove, and a new tab opens the later" {
  (first, second) = (open_tab("/"), open_tab("/"))
  first.type("Green from", "2")
  second.type("Green from", "3")
  first.type("Green from", "4")
  expect second.value("Green from") == "3" and open_tab("/").value("Green from") == "4"
  expect own_names(second) == ["Morning Commute edit 1", "Morning Commute edit 2"]
  choose(second, "Morning Commute edit 1")
  expect second.value("Green from") == "4"
}

test "one of your grooves keeps its pins while another is open" {
  tab = open_tab("/")
  tab.click("Pin")
  choose(tab, "Morning Commute")
  expect not tab.is_checked("Pin")
  tab.reload()
  choose(tab, "Morning Commute edit 1")
  expect tab.is_checked("Pin")
}

test "edits that were made while the storage was full are saved once it has room" {
  tab = open_tab("/")
  tab.set_storage_full(true)
  tab.type("Green from", "5")
  expect tab.is_visible("Your changes couldn't be saved on this device.")
  choose(tab, "Night Bus")
  tab.set_storage_full(false)
  tab.type("Green from", "6")
  expect kept_grooves() == ["6", "5"]
}

test "a tempo is kept if Escape closes its slider before the pointer lets go" {
  set_time_limit(120s)
  tab = open_tab("/")
  tab.click(css("#feel"))
  tab.point_at("Tempo", 20.0, 12.0)
  tab.pointer_down()
  tab.point_at("Tempo", 500.0, 12.0)
  tab.press("escape")
  tab.pointer_up()
  expect tempo_and_key(tab) == "150 bpm · A minor pentatonic"
  tab.reload()
  expect tempo_and_key(tab) == "150 bpm · A minor pentatonic"
}

test "a slider's drag that a phone interrupts is kept, and can be undone" {
  set_time_limit(120s)
  tab = open_tab("/")
  tab.finger_down("Green from", 10.0, 12.0)
  tab.finger_move("Green from", 220.0, 12.0)
  tab.cancel_touch()
  expect tab.value("Green from") == "16"
  expect kept_grooves() == ["16"]
  tab.click("Undo")
  expect tab.value("Green from") == "1"
}

test "whatever is being dragged, what shows is saved and can be undone before the drag ends" {
  set_time_limit(120s)

  tab = open_tab("/")
  in_panel: List<Text> = ["Pitch", "Green from", "Green for", "One every", "First car on"]
  in_popover: List<Text> = ["Tempo", "Swing", "Key"]
  for name in in_panel + in_popover + ["a green"] {
    if in_popover.has(name) {
      tab.click(css("#feel"))
      expect tab.count(css("[type=range]")) == in_panel.size + in_popover.size
    }

    // A slider is measured in pixels, and the chart in steps.
    (target, from, to, y) = if name == "a green" {
      (top_row(), 2.5, 8.5, 0.4)
    } else {
      (role(:field, name), 10.0, 120.0, 12.0)
    }

    tab.point_at(target, from, y)
    tab.pointer_down()
    tab.point_at(target, to, y)
    expect tab.is_enabled("Undo")
    during = (tab.stored(:local, "open-groove"), tab.stored(:local, "grooves"))

    tab.pointer_up()
    expect during == (tab.stored(:local, "open-groove"), tab.stored(:local, "grooves"))
    if in_popover.has(name) { tab.press("escape") }
    tab.click("Undo")
    expect groove_name(tab) == "Morning Commute" and tab.is_disabled("Undo")
  }
}

test "the one edit that an earlier version of the page saved is kept too" {
  tab = open_blank_tab()
  tab.store(:local, "latest-edit", `"g1-641491073134012f7147c157c149c98949a5e525d8a5357608410"`)
  tab.visit("/")
  tab.type("Green from", "6")
  expect kept_grooves() == ["6", "5"]
}

test "grooves that were saved without names are numbered, and the open one is still edited in place" {
  tab = open_blank_tab()
  store_unnamed(tab, [80, 70, 80, 90])
  tab.store(:local, "open-groove", json.encode(code_at(80)))
  tab.visit("/")
  expect own_names(tab) == ["Edit 3", "Edit 2", "Edit 1"] and groove_name(tab) == "Edit 2"
  tab.type("Green from", "6")
  expect named_grooves() == [("Edit 2", "6"), ("Edit 3", "1"), ("Edit 1", "1")]
}

test "what a tab that still runs the earlier page saves is kept too" {
  tab = open_blank_tab()
  store_unnamed(tab, [70])
  tab.visit("/")
  tab.type("Green from", "6")
  store_unnamed(tab, [70, 80])
  expect own_names(tab) == ["Edit 2", "Morning Commute edit 1", "Edit 1"]
}

test "a save that can't be read gives the first preset" {
  tab = open_blank_tab()
  tab.store(:local, "open-groove", `"g1-zz"`)
  tab.visit("/")
  expect groove_name(tab) == "Morning Commute"
}

test "a groove that this version can't read isn't offered, and isn't erased" {
  tab = open_blank_tab()
  tab.store(:local, "edits", `{"codes":["unknown-layout"]}`)
  unreadable = `{"id":"a","name":"Later","code":"another-unknown-layout","edited_at":0}`
  tab.store(:local, "grooves", "\{\"kept\":[{unreadable}]}")
  tab.visit("/")
  tab.type("Green from", "6")
  expect kept_grooves() == ["6"]
  expect tab.stored(:local, "edits") == `{"codes":["unknown-layout"]}`
  expect (tab.stored(:local, "grooves") else "").contains(unreadable)
}
