import random
import test_tabs { BrowserTab, css, open_tab, role, wait }
import ./groove_code
import ./helpers {
  chart_row, choose, groove_name, make_two_sections, open_song, paused_at, saved_song, set_tempo,
}
import ./listening { Listener, heard, heard_on, tune_of }
import ./performance { steps_per_page }
import ./presets { Preset }
import ./section { Stream }
import ./signal { Signal }
import ./song_clock { lead_in_steps }
import ./songs { bar_5, bars_1_and_2, bars_3_and_4, verse_and_chorus }
import ./streets { Crossing }
import ./traffic
import ./vehicle { Vehicle }

with test_tabs, Speaker = Listener {}

// At 100 beats a minute a step takes 150 ms, and a bar 2.4 s.
test "the page is silent until Play, and then each crossing sounds its pitch" {
  tab = open_tab("/")
  wait(1s)
  expect Speaker.play.calls.is_empty()
  tab.click("Play")
  wait(2350ms)
  expect Speaker.wake.calls.size == 1
  expect heard_on(:main) == "0:E4 2:E4 4:C5 5:C5 8:D5 9:D5 12:A4 13:A4"
  expect heard_on(:depot) == "0:A1 1:A1 6:C2 7:C2 10:E2 11:E2"
}

test "steps are evenly spaced, on a slow screen and in a hidden tab" {
  tab = open_tab("/")
  tab.set_frame_rate(17)
  tab.click("Play")
  wait(1500ms)
  tab.hide()
  wait(1400ms)
  dues = Speaker.play.calls.map(call => call.args.due)
  expect dues.size == 20
  for i in 1..dues.size { expect (dues[i] - dues[i - 1] - 0.15).abs() < 0.00001 }
}

test "a pause neither drops nor repeats a note" {
  tab = open_tab("/")
  for _ in 0..2 {
    tab.click("Play")
    wait(700ms)
    tab.click("Pause")
    wait(5s)
  }

  expect heard_on(:main) == "0:E4 2:E4 4:C5 5:C5 8:D5 9:D5"
}

test "a lone car waits at each red, and then the traffic comes back as it was" {
  tab = open_tab("/")
  tab.set_frame_rate(15)
  cars = tab.count(css(".map .car"))
  tab.click("Send a lone car")
  wait(1s)
  expect tab.count(css(".map .car")) == 1 and tab.count(css(".staff rect")) == 4
  wait(10s)
  expect heard_on(:main) == "16:E4 28:A4 40:D5 52:C5" and heard().size == 4
  expect tab.count(css(".map .car")) == cars and tab.is_visible("Play")
}

// It sets off on step 3, and the lights are 7, 13, 19 and 25 cells along.
test "on a green wave, a lone car never stops" {
  tab = open_tab("/")
  tab.click("Make a green wave")
  tab.click("Send a lone car")
  wait(6s)
  expect heard_on(:main) == "10:E4 16:A4 22:D5 28:C5" and tab.is_visible("Send a lone car")
}

// Each step is the street's first step plus the crossing's cell.
table wave_tune(street: Street) -> Str {
  :main   => "10:E4 16:A4 22:D5 28:C5"
  :harbor => "4:C4 15:G3 21:E4 27:A2"
  :garden => "14:C5 20:A4 29:G5 35:D6"
  :depot  => "16:E2 22:A1 26:C2"
  :mill   => "16:A1 20:E3 26:A2"
}

test "the wave and the lone car are for the selected route, whichever that is" {
  street = Street.all[each(0..5)]
  tab = open_tab("/")
  tab.set_frame_rate(15)
  tab.click(street.short_title)
  tab.type("Green from", "9")
  tab.click("Make a green wave")
  tab.click("Send a lone car")
  wait(2500ms)
  expect tab.count(css(".map .car")) == 1 and tab.count(css(".map .car.street-{street.name}")) == 1
  wait(4500ms)
  expect heard_on(street) == wave_tune(street) and heard().all(note => note.street == street)
  expect tab.is_visible("Send a lone car")
}

test "a street that sends no cars stays closed under a wave, and a lone car can still try it" {
  tab = open_tab("/")
  tab.set_frame_rate(15)
  choose(tab, "Sunday Drive")
  tab.click("Harbor")
  expect not tab.is_checked("Send cars")
  tab.click("Make a green wave")
  expect not tab.is_checked("Send cars")
  tab.click("Send a lone car")
  wait(8s)
  expect heard_on(:harbor) == "4:B3 15:A3 21:E4 27:D3"
  expect heard().map(note => note.vehicle) == [Vehicle.van; 4]
  expect tab.is_visible("Send a lone car") and not tab.is_checked("Send cars")
}

test "a wave that's made during a trip sends the car afresh, and so does its Undo" {
  tab = open_tab("/")
  tab.set_frame_rate(15)
  tab.click("Send a lone car")
  wait(3100ms)
  expect heard_on(:main) == "16:E4"
  tab.click("Make a green wave")
  if each(false, true) {
    wait(1500ms)
    tab.click("Undo")
    wait(10s)
    expect heard_on(:main) == "16:E4 10:E4 16:E4 28:A4 40:D5 52:C5"
  } else {
    wait(6s)
    expect heard_on(:main) == "16:E4 10:E4 16:A4 22:D5 28:C5"
  }

  expect tab.is_visible("Send a lone car")
}

type Meddling =
  | wave
  | shuffle
  | undo
  | redo
  | move_green
  | stretch_green
  | first_car
  | pick_tab
  | pick_staff
  | pick_junction
  | pitch
  | interval
  | kind
  | send_cars
  | solo
  | pause

fn meddle(tab: BrowserTab, meddling: Meddling, edit dice: random.Rng) {
  street = Street.all[dice.below(Street.all.size)]
  crossing = Crossing.all[dice.below(Crossing.all.size)]
  number = "{2 + dice.below(9)}"
  match meddling {
    :wave => tab.press("w")
    :shuffle => tab.click("Shuffle the lights")
    :undo => tab.press("ctrl+z")
    :redo => tab.press("ctrl+shift+z")
    :move_green => tab.type("Green from", number)
    :stretch_green => tab.type("Green for", number)
    :first_car => tab.type("First car on", number)
    :pick_tab => tab.click(street.short_title)
    :pick_staff => tab.click(css(".staff.street-{street.name}"))
    :pick_junction => tab.click(css(".at-{crossing.name} .face"))
    :pitch => tab.type("Pitch", number)
    :interval => tab.type("One every", number)
    :kind => tab.type("Kind", Vehicle.all[dice.below(Vehicle.all.size)].name)
    :send_cars => tab.click("Send cars")
    :solo => tab.click("Solo")
    :pause => tab.click(css("header .play"))
  }
}

fn shown_route(tab: BrowserTab) -> Street {
  Street.all.first_where(it => tab.texts(css("h2")) == [it.title]) else panic("no route shows")
}

// The route, its greens and its First car on, as the panel has them.
fn shown_timing(tab: BrowserTab) -> Text {
  street = shown_route(tab)
  greens = street.crossings().map(it => tab.name_of(chart_row(it)))
  "{street.title}, {greens.join(", ")}, {tab.value("First car on")}"
}

// This leaves out a pitch that's played as it's chosen.
fn notes_of_cars() -> List<Note> { heard().filter(note => note.step > 0) }

// What the panel should say of a car that played these notes.
fn verdict_on(notes: [Note], first_step: Int) -> Text {
  delays =
    [0] + notes.map(it => it.step - lead_in_steps - first_step - it.crossing.cell_on(it.street))
  stops = List.filled_by(notes.size, i => delays[i + 1] > delays[i]).count(it => it)
  if stops == 0 { return "A lone car rolls through all {notes.size} lights." }
  delay = delays[notes.size].with_noun("step", "steps")
  "A lone car stops at {stops} of {notes.size} lights, for {delay}."
}

// Each kind of meddling comes last once, after others that are drawn from a seed.
test "whatever is done during a trip, the car makes just the stops that the panel counts" {
  set_time_limit(120s)

  last = Meddling.all[each(0..16)]
  var dice = random.new(Int(last)), earlier_notes = 0
  tab = open_tab("/")
  tab.set_frame_rate(10)
  for _ in 0..2 { tab.click("Shuffle the lights") }
  tab.click("Undo")
  tab.click("Send a lone car")
  for meddling in dice.sample(Meddling.all, 3) + [last] {
    wait(700ms)
    (timing, was_paused) = (shown_timing(tab), tab.is_visible(role(:button, "Play")))
    meddle(tab, meddling, edit dice)
    if shown_timing(tab) != timing { earlier_notes = notes_of_cars().size }
    expect tab.is_visible("Back to the traffic")
    expect tab.is_visible(role(:button, "Play")) == (was_paused != (meddling == :pause))
  }

  if tab.is_visible(role(:button, "Play")) { tab.click("Play") }
  wait(16s)
  (street, trip) = (shown_route(tab), notes_of_cars()[earlier_notes..])
  expect trip.map(note => (note.street, note.crossing))
    == street.crossings().map(it => (street, it))
  first_step = (tab.value("First car on").to_int() else panic("not a step")) - 1
  expect tab.texts(css(".verdict")) == [verdict_on(trip, first_step)]
}

fn places_of_cars(tab: BrowserTab) -> List<Text?> {
  List.filled_by(
    tab.count(css(".map .car")),
    i => tab.attribute(css(".map .car:nth-last-child({i + 1})"), "transform"),
  )
}

test "picking another route moves the trip there, and the traffic still comes back as it was" {
  tab = open_tab("/")
  tab.set_frame_rate(15)
  cars = places_of_cars(tab)
  tab.click("Send a lone car")
  wait(500ms)
  expect tab.count(css(".map .car.street-main")) == 1
  tab.click("Harbor")
  expect tab.count(css(".map .car")) == 0
  wait(11s)
  expect heard_on(:harbor) == "14:C4 34:G3 46:E4 58:A2"
  expect heard().map(note => note.vehicle) == [Vehicle.van; 4]
  expect places_of_cars(tab) == cars and tab.is_visible("Play")
}

test "a lone car drives on through a change of tempo or pitch" {
  tab = open_tab("/")
  tab.set_frame_rate(15)
  tab.click("Make a green wave")
  tab.click("Send a lone car")
  wait(2s)
  set_tempo(tab, 120)
  tab.type("Pitch", "5")
  expect tab.texts(css(".crossing .reading"))[0] == "A4"
  wait(6s)
  expect heard_on(:main) == "10:E4 16:A4 22:D5 28:C5"
}

test "a lone car drives on if only another route's light changes" {
  tab = open_tab("/")
  tab.set_frame_rate(15)
  tab.click("Garden")
  tab.type("Green from", "2")
  for key in ["1", "l"] { tab.press(key) }
  wait(3100ms)
  tab.click("Undo")
  wait(8s)
  expect heard_on(:main) == "16:E4 28:A4 40:D5 52:C5"
}

test "a paused trip that's sent afresh waits for Play" {
  tab = open_tab("/")
  tab.set_frame_rate(15)
  tab.click("Send a lone car")
  wait(3100ms)
  tab.click("Pause")
  tab.click("Make a green wave")
  wait(3s)
  expect heard_on(:main) == "16:E4" and tab.count(css(".map .car")) == 0
  tab.click("Play")
  wait(6s)
  expect heard_on(:main) == "16:E4 10:E4 16:A4 22:D5 28:C5"
}

test "a lone car is still heard if another route is soloed on its way" {
  tab = open_tab("/")
  tab.set_frame_rate(15)
  for key in ["2", "w", "1", "l", "s", "2"] { tab.press(key) }
  wait(6s)
  expect heard_on(:harbor) == wave_tune(:harbor)
}

test "a lone car's trip can be cut short, and the music goes on from where it was" {
  tab = open_tab("/")
  tab.click("Play")
  wait(700ms)
  tab.click("Send a lone car")
  wait(600ms)
  tab.click("Back to the traffic")
  wait(750ms)
  expect heard_on(:main) == "0:E4 2:E4 4:C5 5:C5 8:D5 9:D5"
}

test "starting over or opening another groove ends a lone car's trip" {
  tab = open_tab("/")
  tab.click("Send a lone car")
  if each(false, true) {
    choose(tab, "Night Bus")
  } else {
    tab.click("Start over with fresh traffic")
  }

  expect tab.is_visible("Send a lone car") and tab.count(css(".map .car")) > 1
}

test "Solo plays only the selected route" {
  tab = open_tab("/")
  tab.click("Solo")
  tab.click("Depot")
  tab.click("Play")
  wait(1s)
  expect heard_on(:depot) == "0:A1 1:A1 6:C2" and heard().size == 3
}

test "a pitch that's chosen during a pause is played at once" {
  tab = open_tab("/")
  tab.type("Pitch", "5")
  expect heard().map(note => note.pitch) == [69]
}

test "a pitch sounds by itself only on a paused page, even if its street is muted" {
  tab = open_tab("/")
  for control in ["Mute", "Solo", "Play"] { tab.click(control) }
  tab.type("Pitch", "6")
  tab.click("Pause")
  expect heard().is_empty()
  tab.type("Pitch", "5")
  expect heard().map(note => note.pitch) == [69]
}

test "a long jam loses no car as the page plays, pauses, is edited and sends a lone car" {
  set_time_limit(120s)

  // Every street gets eight cars a bar, and has a light that lets one through.
  var jammed = Groove { ..Preset.rush_hour.groove(), tempo: 150 }
  jammed.sections[0].streams.fill(Stream { vehicle: :taxi, interval: 2 })
  jammed.sections[0].signals.fill(Signal { offset: 0, split: 1 })
  for crossing in [Crossing.main_depot, :garden_mill] {
    jammed.sections[0].signals[Int(crossing)].split = 13
  }

  tab = open_tab("/#{groove_code.encode(jammed)}")
  tab.set_frame_rate(12)
  tab.click("Play")
  wait(16s)
  tab.type("Pitch", "2")
  tab.click("Pause")
  wait(1s)
  signs = tab.texts(css(".backlog"))

  var town = traffic.Traffic.empty()
  for _ in 0..lead_in_steps + Speaker.play.calls.size { town.advance(jammed.sections[0]) }
  expect signs == town.lanes.map(lane => "+{lane.waiting}")
  expect town.lanes.all(lane => lane.waiting > 70)

  tab.click("Make a green wave")
  tab.click("Shuffle the lights")
  tab.click("Undo")
  tab.click("Solo")
  tab.click("Send a lone car")
  wait(1s)
  tab.click("Back to the traffic")
  expect tab.texts(css(".backlog")) == signs
}

test "a song's link plays its sections in order, and then the first again" {
  set_time_limit(120s)
  tab = open_song(verse_and_chorus())
  expect groove_name(tab) == "Shared groove"
  tab.click("Play")
  wait(11950ms)
  expect heard_on(:main) == "{bars_1_and_2} {bars_3_and_4} {bar_5}"
}

test "a street that's muted for a section drives through it unheard and dimmed, even under Solo" {
  set_time_limit(120s)
  tab = make_two_sections()
  tab.click("Mill")
  tab.click("Mute")
  tab.click("Start over with fresh traffic")
  dimmed = List.filled_by(steps_per_page, x => tab.count(css(".street-mill .dimmed[x='{x}']")))
  expect (dimmed[..32].sum(), dimmed[32..].sum(), tab.count(css(".dimmed"))) == (0, 12, 12)
  if each(false, true) { tab.click("Solo") }
  tab.click("Play")
  wait(9s)
  expect tab.count(css(".map .car.street-mill")) > 0
  wait(2950ms)
  expect heard().count(note => note.street == :mill and note.step < lead_in_steps + 32) == 12
  expect tune_of(heard().filter(note => note.step >= lead_in_steps + 32), :mill)
    == "64:A1 68:E3 70:A2 72:A1 74:A2 76:E3"
}

test "a lone car has the selected section's lights, is heard despite Mute, and the song waits" {
  set_time_limit(120s)
  tab = open_song(verse_and_chorus())
  helpers.pick_section(tab, 2)
  tab.click("Mute")
  tab.click("Start over with fresh traffic")
  tab.click("Send a lone car")
  expect tab.count(css(".staff rect")) == 4 and tab.count(css(".dimmed")) == 0
  wait(6s)
  expect heard_on(:main) == wave_tune(:main)

  tab.click("Send a lone car")
  wait(500ms)
  helpers.pick_section(tab, 1)
  wait(11s)
  expect heard_on(:main) == "{wave_tune(:main)} 16:E4 28:A4 40:D5 52:C5"
  expect paused_at(tab) == 1 and tab.is_visible("Send a lone car")
}

test "an opening that's undone brings back the earlier preset with its own traffic" {
  tab = open_tab("/")
  tab.set_frame_rate(15)
  choose(tab, "Night Bus")
  tab.click("Undo")
  tab.click("Play")
  wait(2350ms)
  expect heard_on(:main) == "0:E4 2:E4 4:C5 5:C5 8:D5 9:D5 12:A4 13:A4"
}

test "undoing or redoing an opening or a delete ends a trip, and starts that groove afresh" {
  set_time_limit(120s)
  tab = open_tab("/")
  tab.set_frame_rate(15)
  choose(tab, "Night Bus")
  tab.type("Green from", "5")
  choose(tab, each("Rush Hour", "Delete"))
  for button in ["Undo", "Redo"] {
    tab.click("Send a lone car")
    tab.click(button)
    expect tab.is_visible("Send a lone car")
    earlier = heard().size
    wait(3s)
    groove = saved_song(tab)
    expect heard()[earlier..].filter(note => note.step < lead_in_steps + 16)
      == score.forecast(score.warmed_up(groove), groove, lead_in_steps + 16)
  }
}

test "a lone car drives on when a light is pinned, which is one step for Undo" {
  tab = open_tab("/")
  tab.set_frame_rate(15)
  tab.click("Send a lone car")
  wait(3s)
  tab.click("Main & Mill")
  tab.click("Pin")
  wait(8s)
  expect heard_on(:main) == "16:E4 28:A4 40:D5 52:C5" and tab.is_checked("Pin")
  tab.click("Undo")
  expect not tab.is_checked("Pin") and groove_name(tab) == "Morning Commute"
}

test "pinning, unpinning and their Undo change no note and cue nothing, playing or paused" {
  set_time_limit(120s)
  tab = open_song(verse_and_chorus())
  is_paused = each(false, true)
  tab.click("Play")
  for control in ["Pin", "Pin", "Undo", "Redo"] {
    wait(1200ms)
    if is_paused { tab.click("Pause") }
    tab.click(control)
    if is_paused { tab.click("Play") }
  }

  wait(4750ms)
  expect heard_on(:main) == "{bars_1_and_2} {bars_3_and_4}"
}
