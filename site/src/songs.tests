// Songs and steps that several files' tests use.
import test_tabs { BoundingBox, BrowserTab, css, open_tab }
import ./groove { Groove }
import ./groove_code
import ./presets { Preset }
import ./section { Section }
import ./streets { Crossing }
import ./wave { make_wave }

// Morning Commute, twice over for two bars.
pub fn two_sections() -> Groove {
  morning = Preset.morning_commute.groove()
  short = Section { ..morning.sections[0], bars: 2 }
  Groove { ..morning, sections: [short, short] }
}

// Those, with a green wave on Main Street in the second. Its notes there are below.
pub fn verse_and_chorus() -> Groove {
  var song = two_sections()
  make_wave(edit song.sections[1], :main)
  song
}

pub const bars_1_and_2 =
  "0:E4 2:E4 4:C5 5:C5 8:D5 9:D5 12:A4 13:A4 " + "16:E4 18:E4 20:C5 21:C5 24:D5 25:D5 28:A4 29:A4"

pub const bars_3_and_4 =
  "32:E4 33:C5 34:E4 34:C5 38:A4 38:D5 39:D5 40:A4 42:E4 44:D5 44:C5 45:C5 46:D5 "
    + "48:A4 50:E4 50:C5 52:C5 54:D5 56:A4 58:E4 60:C5 62:D5"

pub const bar_5 = "64:A4 66:E4 68:C5 72:D5 76:A4"

pub const verse_and_chorus_code = "g2-6414912"
  + "1073134012f7147c157c109c98949a5e525d8a5357608410"
  + "1073134012f7147c157c1a90969c9a5e525d8a5357608410"

// Morning Commute, with these lights pinned.
pub fn with_pins(crossings: [Crossing]) -> Groove {
  var groove = Preset.morning_commute.groove()
  for crossing in crossings { groove.sections[0].is_pinned(crossing) = true }
  groove
}

pub fn without_pins(take groove: Groove) -> Groove {
  for edit section in groove.sections { section.pins.fill(false) }
  groove
}

pub fn open_song(song: Groove) -> BrowserTab {
  tab = open_tab("/#{groove_code.encode(song)}")
  tab.set_frame_rate(15)
  tab
}

// The notes that the score draws for Morning Commute's Main Street, with steps from the page's
// start.
pub fn drawn_on_main(tab: BrowserTab) -> Text {
  pitches = ["E4", "A4", "D5", "C5"]
  List
    .filled_by(tab.count(css(".staff.street-main rect")), i => {
      note = css(".staff.street-main rect:nth-of-type({i + 1})")
      line = tab.attribute(note, "y")?.to_int() else panic("a note is on no line")
      "{tab.attribute(note, "x") else ""}:{pitches[line]}"
    })
    .join(" ")
}

// These count sections from 1, as the page does.
pub fn pick_section(tab: BrowserTab, number: Int) {
  tab.click(css("#sections > :nth-child({number})"))
}

fn marked(tab: BrowserTab, mark: Str) -> Int {
  [number] = tab.texts(css("#sections [{mark}=true] .place")) else panic("not just one is marked")
  number.to_int() else panic("a section has no number")
}

pub fn selected(tab: BrowserTab) -> Int { marked(tab, "aria-pressed") }
pub fn playing(tab: BrowserTab) -> Int { marked(tab, "aria-current") }

// The bar whose line the playhead waits on, if the page is paused on one.
pub fn paused_at(tab: BrowserTab) -> Int? {
  if tab.is_visible("Pause") { return none }
  style = try tab.attribute(css(".playhead"), "style")
  bar = try ["-100%", "-75%", "-50%", "-25%"].find_where(it => style.contains(it))
  (try tab.texts(css(".bars span"))[bar].strip_prefix("Bar ")).to_int()
}

pub fn saved_song(tab: BrowserTab) -> Groove {
  stored = tab.stored(:local, "open-groove") else panic("nothing is saved")
  groove_code.decode(stored.replace("\"", "")) else panic("the groove can't be read")
}

pub fn set_length(tab: BrowserTab, bars: Int) { tab.type("Section length", "{bars}") }
pub fn add_copy(tab: BrowserTab) { tab.click("Add a copy of the section") }

// Makes `two_sections` by hand, in a fresh browser.
pub fn make_two_sections() -> BrowserTab {
  tab = open_tab("/")
  tab.set_frame_rate(15)
  set_length(tab, 2)
  add_copy(tab)
  tab
}

pub fn is_inside(box: BoundingBox, outer: BoundingBox) -> Bool {
  outer.x <= box.x
    and box.x + box.width <= outer.x + outer.width
    and outer.y <= box.y
    and box.y + box.height <= outer.y + outer.height
}
