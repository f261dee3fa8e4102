import random
import test_tabs { BoundingBox, BrowserTab, css, open_tab, wait }
import ./groove { Groove }
import ./groove_code
import ./helpers {
  add_copy, choose, choose_own, drawn_on_main, groove_name, is_inside, make_two_sections, open_song,
  own_names, paused_at, pick_section, playing, saved_song, selected, set_length, set_tempo,
}
import ./listening { Listener, heard, heard_on }
import ./score
import ./song_clock { lead_in_steps }
import ./songs { bar_5, bars_1_and_2, bars_3_and_4, two_sections, verse_and_chorus }
import ./speaker { Speaker }

with test_tabs, Speaker = Listener {}

test "Play from here starts the selected section with the traffic that it would have had" {
  set_time_limit(120s)
  tab = open_song(verse_and_chorus())
  tab.click("Play")
  pick_section(tab, 2)
  tab.click("Pause")
  earlier = heard_on(:main)
  tab.click("Play from here")
  wait(7150ms)
  expect heard_on(:main) == "{earlier} {bars_3_and_4} {bar_5}".trim()
}

test "a pick while the song plays changes no note, and the panel says which section is playing" {
  set_time_limit(120s)
  tab = open_song(verse_and_chorus())
  pick_section(tab, 2)
  tab.click("Play")
  wait(1s)
  expect tab.count(css(".elsewhere")) == 0 and tab.value("Green from") == "11"
  pick_section(tab, 1)
  expect tab.texts(css(".elsewhere")) == ["Section 2 is playing"]
  expect (selected(tab), playing(tab)) == (1, 2)

  // The panel has section 1, and the map section 2.
  expect tab.value("Green from") == "1" and tab.count(css(".wave.street-main")) == 1
  wait(6150ms)
  expect heard_on(:main) == "{bars_3_and_4} {bar_5}"
  expect playing(tab) == 1 and tab.count(css(".elsewhere")) == 0
}

test "a pick on a paused page cues the section in silence, even if it's the selected one" {
  set_time_limit(120s)
  var song = verse_and_chorus()
  song.sections.push(song.sections[0])
  tab = open_song(song)
  pick_section(tab, 2)
  expect paused_at(tab) == 3 and playing(tab) == 2
  expect drawn_on_main(tab) == "{bars_1_and_2} {bars_3_and_4}"
  pick_section(tab, 3)
  expect paused_at(tab) == 5 and playing(tab) == 3
  expect heard().is_empty() and tab.count(css(".ripple")) == 0

  tab.click("Start over with fresh traffic")
  expect paused_at(tab) == 1 and (selected(tab), playing(tab)) == (3, 1)
  pick_section(tab, 3)
  expect paused_at(tab) == 5
}

test "the panel, the wave and the shuffle change the selected section, and no other" {
  var song = two_sections()
  song.sections.push(song.sections[0])
  tab = open_song(song)
  tab.click("Play")
  pick_section(tab, 2)
  tab.click("Shuffle the lights")
  tab.type("Kind", "Sweeper: shaker")
  for slider in ["Pitch", "Green from", "Green for", "One every", "First car on"] {
    tab.type(slider, "2")
  }

  for switch in ["Send cars", "Mute"] { tab.click(switch) }
  tab.click("Make a green wave")
  saved = saved_song(tab)
  expect saved.sections[1] != song.sections[1]
  song.sections[1] = saved.sections[1]
  expect saved == song
}

test "Undo and Redo pick the section that they change, and a change of tempo picks none" {
  tab = open_song(two_sections())
  tab.type("Green from", "5")
  pick_section(tab, 2)
  tab.type("Green from", "6")
  set_tempo(tab, 120)
  pick_section(tab, 1)

  // The page is paused, so each pick is a cue too.
  for (button, number, green) in [
    ("Undo", 1, "5"), ("Undo", 2, "1"), ("Undo", 1, "1"), ("Redo", 1, "5"), ("Redo", 2, "6"),
    ("Redo", 2, "6"),
  ] {
    tab.click(button)
    expect (selected(tab), playing(tab), tab.value("Green from")) == (number, number, green)
  }
}

test "an Undo in another section doesn't interrupt the song" {
  set_time_limit(120s)
  tab = open_song(verse_and_chorus())
  pick_section(tab, 2)
  tab.type("Green from", "5")
  pick_section(tab, 1)
  tab.click("Play")
  wait(1s)
  tab.click("Undo")
  expect (selected(tab), playing(tab)) == (2, 1)
  wait(8550ms)
  expect heard_on(:main) == "{bars_1_and_2} {bars_3_and_4}"
}

test "a cue ends a lone car's trip" {
  tab = open_song(verse_and_chorus())
  tab.click("Send a lone car")
  if each(false, true) {
    pick_section(tab, 2)
    expect tab.is_visible("Back to the traffic")
    tab.click("Play from here")
  } else {
    tab.click("Pause")
    pick_section(tab, 2)
  }

  expect tab.is_visible("Send a lone car") and playing(tab) == 2
}

test "a lone car keeps the selected section's lights past that section's end" {
  tab = open_song(verse_and_chorus())
  tab.click("Send a lone car")
  wait(11s)
  expect heard_on(:main) == "16:E4 28:A4 40:D5 52:C5"
}

const looped_bar_5 = "64:A4 66:E4 68:C5 70:D5 72:A4 74:E4 76:C5 78:D5"

test "Loop cues the selected section and never lets it end, and switching it off cues it again" {
  set_time_limit(120s)
  tab = open_song(verse_and_chorus())
  pick_section(tab, 2)
  tab.click("Play from here")
  wait(7150ms)
  tab.click("Loop")
  wait(7200ms)
  var tune = "{bars_3_and_4} {bar_5} {bars_3_and_4} {looped_bar_5}"
  expect heard_on(:main) == tune and playing(tab) == 2
  expect drawn_on_main(tab).starts_with("0:A4 2:E4 4:C5 6:D5") and tab.count(css(".begins")) == 0

  tab.click("Loop")
  wait(1200ms)
  pick_section(tab, 1)
  expect tab.texts(css(".elsewhere")) == ["Section 2 is playing"]
  wait(6s)
  tune += " {bars_3_and_4} {bar_5}"
  expect heard_on(:main) == tune
}

test "while Loop is on, Start over and a pick both cue the selected section, even during a trip" {
  tab = open_song(verse_and_chorus())
  tab.click("Loop")
  expect tab.is_visible("Play") and tab.texts(css(".begins b")) == ["Section 1"]
  tab.click("Send a lone car")
  pick_section(tab, 2)
  expect tab.is_visible("Send a lone car")

  // The lone car had the first step of these four.
  wait(550ms)
  tab.click("Start over with fresh traffic")
  wait(450ms)
  expect heard_on(:main) == "32:E4 33:C5 34:E4 34:C5 32:E4 33:C5 34:E4 34:C5"
}

test "an Undo in the looped section doesn't restart it" {
  set_time_limit(120s)
  tab = open_song(verse_and_chorus())
  pick_section(tab, 2)
  tab.click("Loop")
  tab.type("Green from", "5")
  tab.click("Undo")
  tab.click("Play")
  wait(1s)
  tab.type("First car on", "5")
  tab.click("Undo")
  wait(3750ms)
  expect heard_on(:main) == bars_3_and_4
}

type Opener = reload | own | link | preset | delete | undo

test "however a groove comes to be open, section 1 is selected and cued, and Loop is off" {
  set_time_limit(120s)
  tab = open_song(verse_and_chorus())
  opener = Opener.all[each(0..6)]
  if opener is :own | :delete { tab.type("Green for", "8") }
  pick_section(tab, 2)
  tab.click("Loop")
  match opener {
    :reload => tab.reload()
    :link => tab.visit("/#{groove_code.encode(two_sections())}")
    :undo => tab.click("Undo")
    :own => choose_own(tab, 0)
    :preset => choose(tab, "Night Bus")
    :delete => choose(tab, "Delete")
  }

  expect (selected(tab), playing(tab)) == (1, 1) and not tab.is_checked("Loop")
  tab.click("Play")
  wait(100ms)
  expect heard().first()?.step == lead_in_steps
}

fn lengths(tab: BrowserTab) -> Text { tab.texts(css("#sections .length")).join(", ") }

test "a verse and a chorus are made from Morning Commute, shown in the score, and played" {
  set_time_limit(120s)
  tab = make_two_sections()
  expect lengths(tab) == "2 bars, 2 bars" and selected(tab) == 2
  tab.click("Make a green wave")
  tab.click("Start over with fresh traffic")
  expect groove_name(tab) == "Morning Commute edit 1"
  expect drawn_on_main(tab) == "{bars_1_and_2} {bars_3_and_4}"
  tab.click("Play")
  wait(11950ms)
  expect heard_on(:main) == "{bars_1_and_2} {bars_3_and_4} {bar_5}"
  pick_section(tab, 1)
  expect tab.texts(css(".verdict")) == ["A lone car stops at 4 of 4 lights, for 24 steps."]
  expect saved_song(tab) == verse_and_chorus()
}

test "sections are lengthened, copied, moved and removed, each as one step that cues" {
  set_time_limit(120s)
  tab = make_two_sections()
  set_length(tab, 3)
  add_copy(tab)
  set_length(tab, 5)
  for (button, expected, number, bar) in [
    ("Move the section earlier", "2 bars, 5 bars, 3 bars", 2, 3),
    ("Remove the section", "2 bars, 3 bars", 2, 3),
    ("Undo", "2 bars, 5 bars, 3 bars", 2, 3),
    ("Undo", "2 bars, 3 bars, 5 bars", 3, 6),
  ] {
    tab.click(button)
    expect (lengths(tab), selected(tab), paused_at(tab)) == (expected, number, some(bar))
  }

  tab.reload()
  expect (lengths(tab), selected(tab)) == ("2 bars, 3 bars, 5 bars", 1)
  for (button, expected, number, bar) in [
    ("Move the section later", "3 bars, 2 bars, 5 bars", 2, 4),
    ("Move the section later", "3 bars, 5 bars, 2 bars", 3, 9),
    ("Remove the section", "3 bars, 5 bars", 2, 4),
    ("Undo", "3 bars, 5 bars, 2 bars", 3, 9),
    ("Redo", "3 bars, 5 bars", 2, 4),
  ] {
    tab.click(button)
    expect (lengths(tab), selected(tab), paused_at(tab)) == (expected, number, some(bar))
  }
}

fn disabled_controls(tab: BrowserTab) -> List<Text> {
  controls: List<Text> = [
    "Move the section earlier",
    "Move the section later",
    "Add a copy of the section",
    "Remove the section",
  ]
  controls.filter(name => tab.is_disabled(name))
}

test "whatever would pass a limit is disabled" {
  tab = open_tab("/")
  expect lengths(tab) == "8 bars"
  expect disabled_controls(tab)
    == ["Move the section earlier", "Move the section later", "Remove the section"]
  expect tab.count(css(".song option")) == 16
  set_length(tab, 1)
  for _ in 0..7 { add_copy(tab) }
  expect selected(tab) == 8 and lengths(tab) == ["1 bar"; 8].join(", ")
  expect disabled_controls(tab) == ["Move the section later", "Add a copy of the section"]
  pick_section(tab, 1)
  expect disabled_controls(tab) == ["Move the section earlier", "Add a copy of the section"]

  for _ in 0..8 { tab.press("ctrl+z") }
  expect groove_name(tab) == "Morning Commute" and tab.is_disabled("Undo")
}

test "a move past an identical section is a step too, and its Undo cues a page that's playing" {
  tab = make_two_sections()
  tab.click("Move the section earlier")
  expect (selected(tab), playing(tab)) == (1, 1)
  tab.click("Play")
  wait(500ms)
  tab.click("Undo")
  expect lengths(tab) == "2 bars, 2 bars" and (selected(tab), playing(tab)) == (2, 2)
  tab.click("Undo")
  expect lengths(tab) == "2 bars" and tab.is_visible("Pause")
  expect own_names(tab) == ["Morning Commute edit 1"]
}

test "undoing a delete or an opening brings the whole song back, cued at section 1" {
  set_time_limit(120s)
  tab = make_two_sections()
  choose(tab, each("Delete", "Night Bus"))
  tab.click("Play")
  wait(5s)
  tab.click("Undo")
  expect lengths(tab) == "2 bars, 2 bars" and (selected(tab), playing(tab)) == (1, 1)
}

// Eight sections of 16 bars, with all three of the panel's messages.
fn open_longest_song() -> BrowserTab {
  tab = open_tab("/")
  set_length(tab, 16)
  tab.type("One every", "2")
  tab.click("Make a green wave")
  tab.click("Main & Mill")
  tab.type("Green for", "5")
  for _ in 0..7 { add_copy(tab) }
  tab.click("Play")
  pick_section(tab, 7)
  tab.click("Pause")
  expect tab.count(css(".elsewhere, .bottleneck, .jam")) == 3
  tab
}

test "the longest song's strip, map, score and messages all show at 1280 by 720" {
  set_time_limit(120s)
  tab = open_longest_song()
  tab.resize(1280, 720)
  expect tab.bounding_box(css("html")).height == 720.0
  window = BoundingBox { x: 0.0, y: 0.0, width: 1280.0, height: 720.0 }
  for part in tab.bounding_boxes(css(".song, .map, .score")) { expect is_inside(part, window) }
  for message in tab.bounding_boxes(css(".elsewhere, .bottleneck, .jam")) {
    expect is_inside(message, tab.bounding_box(css(".panel")))
    expect not message.overlaps(tab.bounding_box(css(".cars")))
  }
}

test "on a phone, each of the longest song's sections and controls is in reach" {
  set_time_limit(120s)
  tab = open_longest_song()
  tab.resize(each(390, 360), 800)
  expect not tab.overflows_horizontally(css("html"))
  controls = tab.bounding_boxes(css(".song :is(button, select, label)"))
  expect controls.size == 15
  for i, control in controls {
    expect is_inside(control, tab.bounding_box(css(".song"))) and control.width >= 24.0
    expect not controls[..i].any(other => other.overlaps(control))
  }

  for part in tab.bounding_boxes(css(".panel header > *")) {
    expect is_inside(part, tab.bounding_box(css(".panel")))
  }
}

test "after a trip in another section, the song goes on from where it waited" {
  set_time_limit(120s)
  tab = open_song(verse_and_chorus())
  tab.click("Play")
  wait(4750ms)
  pick_section(tab, 2)
  tab.click("Send a lone car")
  wait(500ms)
  pick_section(tab, 1)
  expect playing(tab) == 1 and tab.count(css(".elsewhere")) == 0
  tab.click("Back to the traffic")
  wait(4750ms)
  expect heard_on(:main) == "{bars_1_and_2} {bars_3_and_4}"
}

const edits: List<Text> = [
  "Move the section earlier", "Move the section later", "Add a copy of the section",
  "Remove the section", "Section length", "Shuffle the lights", "Mute",
]

const other_controls: List<Text> = ["Undo", "Undo", "Redo", "Loop", "Play from here"]

// An edit, with the song and the selected section on either side of it.
data Edit { before: (Groove, Int), after: (Groove, Int) }

test "whatever is done to a song, Undo and Redo retrace it, and a cue plays what's saved" {
  set_time_limit(120s)
  tab = open_song(verse_and_chorus())
  tab.reload()
  var dice = random.new(each(0..4)), done = List<Edit>(), undone = List<Edit>()
  controls = edits + other_controls
  for _ in 0..40 {
    if dice.chance(0.4) {
      pick_section(tab, 1 + dice.below(saved_song(tab).sections.size))
    }

    control = controls[dice.below(controls.size)]
    if tab.is_disabled(control) { continue }

    before = (saved_song(tab), selected(tab))
    if control == "Section length" {
      set_length(tab, 1 + before.0.sections[before.1 - 1].bars % 3)
    } else {
      tab.click(control)
    }

    after = (saved_song(tab), selected(tab))
    if edits.has(control) {
      done.push(Edit { before, after })
      undone.clear()
    } else if control == "Undo" {
      undone.push(done.pop() else panic("there was nothing to undo"))
      expect undone.last()?.before == after
    } else if control == "Redo" {
      done.push(undone.pop() else panic("there was nothing to redo"))
      expect done.last()?.after == after
    } else {
      expect after == before and playing(tab) == after.1
    }

    if tab.is_checked("Loop") { expect playing(tab) == after.1 }
  }

  (song, earlier) = (saved_song(tab), heard().size)
  start = lead_in_steps + 16 * song.lengths()[..selected(tab) - 1].sum()
  tab.click("Play from here")
  wait(2600ms)
  expect heard()[earlier..].filter(note => note.step < start + 16)
    == score.forecast(score.warmed_up(song), song, start + 16)
      .filter(note => note.step >= start and not note.is_muted)
}

test "a copy starts with its original's pins, and then has its own" {
  tab = open_tab("/")
  tab.click("Pin")
  add_copy(tab)
  expect selected(tab) == 2 and tab.is_checked("Pin")
  tab.click("Pin")
  tab.type("Green from", "5")
  expect tab.value("Green from") == "5"
  pick_section(tab, 1)
  expect tab.is_checked("Pin") and tab.value("Green from") == "1"
  for _ in 0..2 { tab.click("Undo") }
  expect selected(tab) == 2 and tab.is_checked("Pin") and tab.value("Green from") == "1"
}
