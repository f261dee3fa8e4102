import test_tabs { BrowserTab, css, open_tab, wait }
import ./helpers { groove_name, open_song, pick_section, saved_song }
import ./listening { Listener, heard_on }
import ./songs { with_pins }
import ./speaker { Speaker }

with test_tabs, Speaker = Listener {}

test "a shuffle changes the lights alone, and is one step to undo" {
  tab = open_tab("/")
  pitches = tab.texts(css(".pitch"))
  tab.click("Shuffle the lights")
  expect groove_name(tab) == "Morning Commute edit 1" and tab.texts(css(".pitch")) == pitches
  tab.click("Undo")
  expect groove_name(tab) == "Morning Commute"
}

test "a shuffle changes only the unpinned lights, and never comes to nothing" {
  set_time_limit(120s)
  var groove = with_pins(Crossing.all.filter(it => it != :harbor_mill))
  tab = open_song(groove)
  for _ in 0..80 {
    tab.click("Shuffle the lights")
    shuffled = saved_song(tab)
    expect shuffled != groove
    groove.sections[0].signals[Int(Crossing.harbor_mill)] =
      shuffled.sections[0].signal(:harbor_mill)
    expect shuffled == groove
  }
}

test "the shuffle is disabled just when the selected section has all nine pinned" {
  var song = with_pins(Crossing.all)
  song.sections.push(with_pins([]).sections[0])
  tab = open_song(song)
  expect tab.is_disabled("Shuffle the lights")
  tab.click("Play")
  pick_section(tab, 2)
  expect tab.is_enabled("Shuffle the lights")
}

fn pin(tab: BrowserTab, crossings: [Crossing]) {
  for crossing in crossings {
    tab.click(css(".at-{crossing.name} .pitch"))
    tab.click("Pin")
  }
}

test "a wave that's pinned plays the same after a shuffle, until there's nothing left to shuffle" {
  set_time_limit(120s)
  tab = open_tab("/")
  tab.set_frame_rate(15)
  tab.click("Make a green wave")
  pin(tab, Crossing.all.filter(it => it.is_on(:main)))
  for _ in 0..each(1, 2, 3) { tab.click("Shuffle the lights") }
  tab.click("Start over with fresh traffic")
  tab.click("Play")
  wait(2350ms)
  expect heard_on(:main) == "0:A4 2:E4 4:C5 6:D5 8:A4 10:E4 12:C5 14:D5"

  pin(tab, Crossing.all.filter(it => not it.is_on(:main)))
  expect tab.is_disabled("Shuffle the lights")
  tab.click("Undo")
  expect tab.is_enabled("Shuffle the lights")
}
