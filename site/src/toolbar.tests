import test_tabs { css, open_tab, wait }
import ./helpers { choose, groove_name, rename_to, tempo_and_key }
import ./listening { Listener, heard_on }
import ./speaker { Speaker }

with test_tabs, Speaker = Listener {}

test "a preset starts from its first bar, and Undo brings back the work that it replaced" {
  tab = open_tab("/")
  tab.type("Green for", "4")
  expect groove_name(tab) == "Morning Commute edit 1"
  choose(tab, "Rush Hour")
  expect groove_name(tab) == "Rush Hour"
  tab.click("Play")
  wait(550ms)
  expect heard_on(:main) == "0:G4 1:G4 2:G4 3:G4 4:D5"

  tab.click("Undo")
  expect groove_name(tab) == "Morning Commute edit 1" and tab.value("One every") == "8"
  tab.click("Undo")
  expect groove_name(tab) == "Morning Commute" and tab.is_disabled("Undo")
  tab.click("Redo")
  expect tab.value("Green for") == "4"
}

test "the tempo, key and scale change what's heard" {
  tab = open_tab("/")
  tab.click(css("#feel"))
  tab.type("Tempo", "60")
  tab.type("Key", "2")
  tab.type("Scale", "Lydian")
  expect tempo_and_key(tab) == "60 bpm · D Lydian"
  tab.press("escape")
  tab.click("Play")
  wait(1100ms)
  expect heard_on(:main) == "0:A♭4 2:A♭4 4:C♯5"
}

test "tempo and swing reach the speaker from the next step, while the music plays" {
  tab = open_tab("/")
  tab.click("Play")
  wait(200ms)
  tab.click(css("#feel"))
  tab.type("Tempo", "60")
  tab.type("Swing", "70")
  wait(400ms)
  expect Speaker.play.calls.map(call => "{call.args.due.to_fixed(2)} {call.args.groove.swing}%")
    == ["0.15 20%", "0.30 20%", "0.55 70%", "0.80 70%"]
}

test "starting over plays the first bar again" {
  tab = open_tab("/")
  tab.click("Play")
  wait(700ms)
  tab.click("Start over with fresh traffic")
  wait(750ms)
  expect heard_on(:main) == "0:E4 2:E4 4:C5 0:E4 2:E4 4:C5"
}

test "the widest name moves nothing in the bar, and fits a phone" {
  set_time_limit(120s)
  tab = open_tab("/")
  sizes = [(1280, 720), (1366, 650), (1024, 768), (1920, 1080), (360, 740)]
  before = sizes.map(((width, height)) => {
    tab.resize(width, height)
    tab.bounding_box(css("#feel"))
  })

  tab.click("Make a green wave")
  rename_to(tab, "W".repeat(40))
  expect groove_name(tab) == "W".repeat(40)
  for i, (width, height) in sizes {
    tab.resize(width, height)
    expect tab.bounding_box(css("#feel")) == before[i]
    if width > 940 { expect tab.bounding_box(css("main > header")).height < 40.0 }
  }

  expect not tab.overflows_horizontally(css("html"))
  tab.click(css("#grooves"))
  entry = tab.bounding_box(css(".own > *"))
  expect entry.x >= 0.0 and entry.x + entry.width <= 360.0
}
