import test_tabs { BrowserTab, css, open_tab }
import ./helpers { chart_row, groove_name, own_names, top_row }

with test_tabs

// The top row starts out green for the bar's first nine steps.
fn drag(tab: BrowserTab, from: F64, to: F64) {
  tab.point_at(top_row(), from, 0.4)
  tab.pointer_down()
  tab.point_at(top_row(), (from + to) / 2.0, 0.4)
  tab.point_at(top_row(), to, 0.4)
  tab.pointer_up()
}

test "the chart draws each green, and where a lone car waits for it" {
  tab = open_tab("/")
  expect tab.texts(css(".timing .name")) == ["Depot", "Mill", "Garden", "Harbor"]
  expect tab.texts(css(".timing .name + span")) == ["E4", "A4", "D5", "C5"]
  expect tab.count(css(".of-main_mill .go")) == 2
  expect tab.count(css(".of-main_mill .go[x='12'][width='4'], .of-main_mill .go[x='0'][width='5']"))
    == 2
  expect tab.attribute(css(".of-main_mill .lone-car"), "cx") == "6.3"
  expect tab.count(css(".of-main_mill .wait[x='6'][width='6']")) == 1
}

test "dragging a green moves it by whole steps, and round the bar line" {
  tab = open_tab("/")
  drag(tab, 2.5, 5.2)
  expect tab.name_of(top_row()) == "Green from step 4 for 9"
  drag(tab, 7.5, 2.6)
  expect tab.name_of(top_row()) == "Green from step 15 for 9"

  tab.point_at(top_row(), 12.0, 0.4)
  expect tab.name_of(top_row()) == "Green from step 15 for 9"
}

test "dragging a green's end stretches it, but always leaves both streets a step" {
  tab = open_tab("/")
  drag(tab, 8.9, 15.9)
  expect tab.name_of(top_row()) == "Green from step 1 for 13"
  drag(tab, 12.9, -3.0)
  expect tab.name_of(top_row()) == "Green from step 1 for 1"
  drag(tab, 0.5, 4.5)
  expect tab.name_of(top_row()) == "Green from step 5 for 1"
}

test "a press on the red brings the green there, and selects the crossing" {
  tab = open_tab("/")
  tab.click("Main & Garden")
  expect tab.texts(css(".crossing h3")) == ["Main & Garden"]
  drag(tab, 11.5, 11.5)
  expect tab.name_of(top_row()) == "Green from step 12 for 9"
  expect tab.texts(css(".crossing h3")) == ["Main & Depot"]
}

test "a drag that's interrupted puts the green back" {
  tab = open_tab("/")
  tab.finger_down(top_row(), 2.5, 0.8)
  tab.finger_move(top_row(), 6.5, 0.8)
  expect tab.name_of(top_row()) == "Green from step 5 for 9"
  tab.cancel_touch()
  expect tab.name_of(top_row()) == "Green from step 1 for 9"
  expect tab.is_disabled("Undo")
}

test "a whole drag is one step to undo" {
  tab = open_tab("/")
  drag(tab, 2.5, 8.5)
  tab.click("Undo")
  expect tab.name_of(top_row()) == "Green from step 1 for 9" and tab.is_disabled("Undo")
}

test "a pinned light stays through drags and shuffles on both its streets, but its pitch can change" {
  set_time_limit(120s)
  tab = open_tab("/")
  tab.click("Pin")
  expect groove_name(tab) == "Morning Commute edit 1"
  for (route, green) in [
    ("Main", "Green from step 1 for 9"),
    ("Depot", "Green from step 11 for 5"),
  ] {
    tab.click(route)

    // On each route, one of these is on the green, one on its end and one on the red.
    for from in [2.5, 8.9, 11.5, 14.9] { drag(tab, from, 5.5) }
    expect tab.name_of(top_row()) == green
    for _ in 0..20 { tab.click("Shuffle the lights") }
    expect tab.name_of(top_row()) == green
    expect tab.is_disabled("Green from") and tab.is_disabled("Green for")
  }

  tab.type("Pitch", "4")
  expect tab.texts(css(".crossing .reading"))[0] == "G4"
}

test "a press on a pinned green selects it, and it can be dragged again once it's unpinned" {
  tab = open_tab("/")
  tab.click("Pin")
  tab.click("Main & Garden")
  expect not tab.is_checked("Pin") and tab.is_enabled("Green from") and tab.is_enabled("Green for")
  drag(tab, 2.5, 5.5)
  expect tab.texts(css(".crossing h3")) == ["Main & Depot"] and tab.is_checked("Pin")
  tab.click("Pin")
  drag(tab, 2.5, 5.5)
  expect tab.name_of(top_row()) == "Green from step 4 for 9"
}

test "a light that's pinned during its drag stays there, however the drag ends" {
  tab = open_tab("/")
  tab.finger_down(top_row(), 2.5, 0.8)
  tab.finger_move(top_row(), 6.5, 0.8)
  tab.press_in("Pin", "space")
  tab.finger_move(top_row(), 9.5, 0.8)
  if each(false, true) { tab.cancel_touch() } else { tab.finger_up() }
  expect tab.name_of(top_row()) == "Green from step 5 for 9" and tab.is_checked("Pin")
  tab.click("Undo")
  expect tab.name_of(top_row()) == "Green from step 5 for 9" and not tab.is_checked("Pin")
}

test "a drag that comes back to where it began is no edit, and leaves Redo as it was" {
  tab = open_tab("/")
  tab.type("Green from", "13")
  tab.click("Undo")
  tab.point_at(top_row(), 2.5, 0.8)
  tab.pointer_down()
  tab.point_at(top_row(), 6.5, 0.8)
  expect groove_name(tab) == "Morning Commute edit 1"
  expect tab.is_enabled("Undo") and tab.is_disabled("Redo")

  tab.point_at(top_row(), 2.5, 0.8)
  tab.pointer_up()
  expect groove_name(tab) == "Morning Commute" and own_names(tab).is_empty()
  expect tab.is_disabled("Undo")
  tab.click("Redo")
  expect tab.name_of(top_row()) == "Green from step 13 for 9"
}

test "only the mouse's left button moves a green, or selects its crossing" {
  tab = open_tab("/")
  row = chart_row(:main_mill)
  tab.point_at(row, 7.5, 0.8)
  tab.right_click(row)
  expect tab.name_of(row) == "Green from step 13 for 9" and groove_name(tab) == "Morning Commute"
  expect tab.texts(css(".crossing h3")) == ["Main & Depot"]

  tab.point_at(row, 7.5, 0.8)
  tab.pointer_down()
  tab.pointer_up()
  expect tab.name_of(row) == "Green from step 8 for 9"
  expect tab.texts(css(".crossing h3")) == ["Main & Mill"]
}
