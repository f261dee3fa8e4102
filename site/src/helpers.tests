// Steps and questions that several files' page tests use.
import json
import test_tabs { BoundingBox, BrowserTab, css, open_tab, role }
import ./groove { Groove, Tempo }
import ./groove_code
import ./library { Kept, Library }
import ./presets { Preset }
import ./songs { code_at }
import ./streets { Crossing }

pub fn open_song(song: Groove) -> BrowserTab {
  tab = open_tab("/#{groove_code.encode(song)}")
  tab.set_frame_rate(15)
  tab
}

// Chooses a groove, "Rename…" or "Delete" from the menu of grooves.
pub fn choose(tab: BrowserTab, item: Str) {
  tab.click(css("#grooves"))
  tab.click(css("[role=menu] button", text: item))
}

// Opens one of the person's own grooves by its place among them, since names needn't differ.
pub fn choose_own(tab: BrowserTab, place: Int) {
  tab.click(css("#grooves"))
  tab.click(css(".own > :nth-child({place + 1})"))
}

pub fn rename_to(tab: BrowserTab, typed: Str) {
  choose(tab, "Rename…")
  tab.type("Name", typed)
  tab.click("Rename")
}

// What the menu's button calls the open groove.
pub fn groove_name(tab: BrowserTab) -> Text { text_of(tab, "#grooves") }

// The person's own grooves, as the menu lists them.
pub fn own_names(tab: BrowserTab) -> List<Text> {
  tab.click(css("#grooves"))
  listed = tab.texts(role(:menuitemradio))
  tab.press("escape")
  listed[Preset.all.size..]
}

// The person's own grooves as they're saved, in the menu's order.
pub fn saved_grooves(tab: BrowserTab) -> List<Kept> {
  text = tab.stored(:local, "grooves") else return []
  saved = json.try_decode<Library>(text) else panic("the grooves can't be read")
  saved.grooves().map(it => it.0)
}

pub fn saved_song(tab: BrowserTab) -> Groove {
  stored = tab.stored(:local, "open-groove") else panic("nothing is saved")
  groove_code.decode(stored.replace("\"", "")) else panic("the groove can't be read")
}

// Opens each of the person's own grooves from the menu in a new tab, as they might the next day.
// It gives each one's name, and the step that its first light is green from.
pub fn named_grooves() -> List<(Text, Text)> {
  tab = open_tab("/")
  List.filled_by(own_names(tab).size, place => {
    choose_own(tab, place)
    (groove_name(tab), tab.value("Green from"))
  })
}

pub fn kept_grooves() -> List<Text> { named_grooves().map(it => it.1) }

// Saves grooves as the page did before they had names, with the oldest first.
pub fn store_unnamed(tab: BrowserTab, tempos: [Tempo]) {
  tab.store(:local, "edits", "\{\"codes\":{json.encode(tempos.map(code_at))}}")
}

pub fn set_tempo(tab: BrowserTab, tempo: Int) {
  tab.click(css("#feel"))
  tab.type("Tempo", "{tempo}")
  tab.press("escape")
}

pub fn tempo_and_key(tab: BrowserTab) -> Text { text_of(tab, "#feel") }
pub fn is_playing(tab: BrowserTab) -> Bool { text_of(tab, "header .play") == "Pause" }

fn text_of(tab: BrowserTab, selector: Str) -> Text {
  [text] = tab.texts(css(selector)) else panic("not just one element matches")
  text
}

pub fn chart_row(crossing: Crossing) -> Text { css(".strip.of-{crossing.name}") }

// Main Street's first light.
pub fn top_row() -> Text { chart_row(:main_depot) }

// The notes that the score draws for Morning Commute's Main Street, with steps from the page's
// start.
pub fn drawn_on_main(tab: BrowserTab) -> Text {
  pitches = ["E4", "A4", "D5", "C5"]
  List
    .filled_by(tab.count(css(".staff.street-main rect")), i => {
      note = css(".staff.street-main rect:nth-of-type({i + 1})")
      line = tab.attribute(note, "y")?.to_int() else panic("a note is on no line")
      "{tab.attribute(note, "x") else ""}:{pitches[line]}"
    })
    .join(" ")
}

// These count sections from 1, as the page does.
pub fn pick_section(tab: BrowserTab, number: Int) {
  tab.click(css("#sections > :nth-child({number})"))
}

fn marked(tab: BrowserTab, mark: Str) -> Int {
  [number] = tab.texts(css("#sections [{mark}=true] .place")) else panic("not just one is marked")
  number.to_int() else panic("a section has no number")
}

pub fn selected(tab: BrowserTab) -> Int { marked(tab, "aria-pressed") }
pub fn playing(tab: BrowserTab) -> Int { marked(tab, "aria-current") }
pub fn section_count(tab: BrowserTab) -> Int { tab.count(css("#sections > *")) }

// The bar whose line the playhead waits on, if the page is paused on one.
pub fn paused_at(tab: BrowserTab) -> Int? {
  if tab.is_visible("Pause") { return none }
  style = try tab.attribute(css(".playhead"), "style")
  bar = try ["-100%", "-75%", "-50%", "-25%"].find_where(it => style.contains(it))
  (try tab.texts(css(".bars span"))[bar].strip_prefix("Bar ")).to_int()
}

pub fn set_length(tab: BrowserTab, bars: Int) { tab.type("Section length", "{bars}") }
pub fn add_copy(tab: BrowserTab) { tab.click("Add a copy of the section") }

// Makes `songs.two_sections` by hand, in a fresh browser.
pub fn make_two_sections() -> BrowserTab {
  tab = open_tab("/")
  tab.set_frame_rate(15)
  set_length(tab, 2)
  add_copy(tab)
  tab
}

pub fn is_inside(box: BoundingBox, outer: BoundingBox) -> Bool {
  outer.x <= box.x
    and box.x + box.width <= outer.x + outer.width
    and outer.y <= box.y
    and box.y + box.height <= outer.y + outer.height
}
