import test_tabs { BrowserTab, css, open_tab, role }
import ./listening { Listener }
import ./speaker { Speaker }

with test_tabs, Speaker = Listener {}

fn is_playing(tab: BrowserTab) -> Bool { tab.texts(css("header .play")) == ["Pause"] }
fn section_count(tab: BrowserTab) -> Int { tab.count(css("#sections > *")) }
fn open_name(tab: BrowserTab) -> Text { tab.texts(css("#grooves")).join("") }

fn choose(tab: BrowserTab, item: Str) {
  tab.click(css("#grooves"))
  tab.click(css("[role=menu] button", text: item))
}

fn tab_to(tab: BrowserTab, target: Str) {
  for _ in 0..60 {
    tab.press("tab")
    if tab.is_focused(target) { return }
  }

  panic("Tab never gets there")
}

test "Space after a click or a choice with the mouse plays or pauses, and doesn't repeat it" {
  tab = open_tab("/")
  for _ in 0..2 { tab.click("Add a copy of the section") }
  tab.click("Remove the section")
  tab.press("space")
  expect section_count(tab) == 2 and is_playing(tab)
  tab.click("Pin")
  tab.press("space")
  expect tab.is_checked("Pin") and not is_playing(tab)
  choose(tab, "Night Bus")
  tab.press("space")
  expect is_playing(tab) and tab.count(role(:menu)) == 0
}

test "Space works a button that Tab has reached, and is typed in a name" {
  tab = open_tab("/")
  tab_to(tab, role(:button, "Add a copy of the section"))
  tab.press("space")
  expect section_count(tab) == 2 and not is_playing(tab)
  choose(tab, "Rename…")
  tab.click("Name")
  tab.type("Name", "My song")
  tab.press("enter")
  expect open_name(tab) == "My song" and not is_playing(tab)
}
