import test_tabs { BrowserTab, css, open_tab, wait }
import ./helpers { drawn_on_main, groove_name, open_song }
import ./listening { Listener, heard, heard_on }
import ./song_clock { lead_in_steps }
import ./songs { bars_1_and_2, bars_3_and_4, verse_and_chorus, verse_and_chorus_code }
import ./speaker { Speaker }

with test_tabs, Speaker = Listener {}

// One bar of a staff, with each note written as the number of its line.
fn read_bar(tab: BrowserTab, street: Street, bar: Int) -> Text {
  var text = ""
  for x in 16 * bar..16 * bar + 16 {
    line = [0, 1, 2, 3].first_where(
      y => tab.count(css(".staff.street-{street.name} rect[x='{x}'][y='{y}']")) == 1
    )
    text.add(if line is some(y) { "{y + 1}" } else { "." })
  }

  text
}

test "the score shows an edit before it's played" {
  tab = open_tab("/")
  expect tab.texts(css(".instrument")) == ["marimba", "guitar", "bells", "bass", "drums"]
  expect read_bar(tab, :main, 3) == "1.1.44..33..22.."
  expect read_bar(tab, :depot, 0) == "22....33..11...."
  tab.click("Make a green wave")
  expect read_bar(tab, :main, 3) == "2.1.4.3.2.1.4.3."
}

test "README.md's first green wave goes as it says" {
  set_time_limit(120s)
  tab = open_tab("/")
  tab.set_frame_rate(15)
  expect tab.texts(css(".verdict")) == ["A lone car stops at 4 of 4 lights, for 24 steps."]
  tab.click("Play")
  wait(1s)
  for bar in 0..4 { expect read_bar(tab, :main, bar) == "1.1.44..33..22.." }
  tab.click("Make a green wave")
  expect tab.texts(css(".verdict")) == ["A lone car rolls through all 4 lights."]
  expect groove_name(tab) == "Morning Commute edit 1"
  tab.click("Start over with fresh traffic")
  for bar in 0..4 { expect read_bar(tab, :main, bar) == "2.1.4.3.2.1.4.3." }
}

test "an edit leaves the notes that have been played as they were" {
  set_time_limit(120s)
  tab = open_tab("/")
  tab.set_frame_rate(20)
  tab.click("Play")
  wait(2500ms)
  tab.click("Pause")
  wait(1s)
  tab.click("Make a green wave")
  expect read_bar(tab, :main, 0) == "1.1.44..33..22.."
  expect (tab.attribute(css(".playhead"), "style") else "").contains("-75%")
}

test "the notes on a page are the ones that are then heard, and the page turns" {
  tab = open_tab("/")
  tab.set_frame_rate(15)
  expect tab.texts(css(".bars span")) == ["Bar 1", "Bar 2", "Bar 3", "Bar 4"]
  drawn = List.filled_by(steps_per_page, x => tab.count(css(".staff rect[x='{x}']")))
  tab.click("Play")
  wait(10s)
  notes = heard()
  for x, count in drawn {
    expect notes.count(note => note.step == lead_in_steps + x) == count
  }

  expect tab.texts(css(".bars span")) == ["Bar 5", "Bar 6", "Bar 7", "Bar 8"]
}

test "the score marks where sections begin, and forecasts across them" {
  set_time_limit(120s)
  var song = verse_and_chorus()
  song.sections[1].bars = 3
  tab = open_song(song)
  expect drawn_on_main(tab) == "{bars_1_and_2} {bars_3_and_4}"
  expect tab.texts(css(".begins > *")) == ["Bar 1", "Section 1", "Bar 3", "Section 2"]
  tab.click("Play")
  wait(10s)
  expect tab.texts(css(".begins > *")) == ["Bar 6", "Section 1", "Bar 8", "Section 2"]
  tab.click("Send a lone car")
  expect tab.count(css(".begins")) == 0
}

test "while Loop is on, the score forecasts the looped section, and not the next" {
  set_time_limit(120s)
  tab = open_tab("/#{verse_and_chorus_code}")
  tab.set_frame_rate(15)
  expect drawn_on_main(tab) == "{bars_1_and_2} {bars_3_and_4}"
  tab.click("Loop")
  looped = "{bars_1_and_2} 32:E4 34:E4 36:C5 37:C5 40:D5 41:D5 44:A4 45:A4 "
    + "48:E4 50:E4 52:C5 53:C5 56:D5 57:D5 60:A4 61:A4"
  expect drawn_on_main(tab) == looped
  tab.click("Play")
  wait(9550ms)
  expect heard_on(:main) == looped
}

// Seven steps don't divide a bar, so these notes depend on just how long the lead-in is.
test "a street's cars are counted from the start of the four unheard bars" {
  tab = open_tab("/")
  tab.type("One every", "7")
  tab.click("Start over with fresh traffic")
  expect tab.texts(css(".bars span"))[0] == "Bar 1"
  two_bars =
    drawn_on_main(tab).split(' ').list().filter(it => it.cut(':').0.to_int() is some(0..=31))
  expect two_bars.join(" ")
    == "0:E4 2:E4 4:C5 5:C5 8:D5 9:D5 12:A4 13:A4 "
      + "16:E4 17:E4 20:C5 21:C5 23:E4 24:D5 25:D5 28:A4 29:A4 30:A4"
}

fn undimmed_staves(tab: BrowserTab) -> List<Street> {
  Street.all.filter(it => tab.count(css(".staff.street-{it.name}:not(.silenced)")) == 1)
}

test "Solo dims every staff but the selected route's, unless there's a lone car" {
  tab = open_tab("/")
  tab.click("Solo")
  expect undimmed_staves(tab) == [:main]
  tab.click(css(".staff.street-garden"))
  expect tab.texts(css("h2, .crossing h3")) == ["Garden Lane", "Garden & Depot"]
  expect undimmed_staves(tab) == [:garden]
  tab.click("Send a lone car")
  expect undimmed_staves(tab) == Street.all and tab.is_disabled("Undo")
}
