import random
import test_tabs { BrowserTab, css, open_tab, wait }
import ./groove_code
import ./helpers { choose, groove_name, is_inside, open_song, saved_song }
import ./listening { Listener, heard, heard_on }
import ./presets { Preset }
import ./songs { with_pins }
import ./speaker { Speaker }

with test_tabs, Speaker = Listener {}

test "a green wave takes away a lone car's stops, and is heard as even eighth notes" {
  tab = open_tab("/")
  tab.set_frame_rate(15)
  expect tab.texts(css(".verdict")) == ["A lone car stops at 4 of 4 lights, for 24 steps."]
  tab.click("Make a green wave")
  expect tab.texts(css(".verdict")) == ["A lone car rolls through all 4 lights."]
  expect tab.is_disabled("Make a green wave")

  tab.click("Play")
  wait(11950ms)
  expect heard_on(:main).ends_with("64:A4 66:E4 68:C5 70:D5 72:A4 74:E4 76:C5 78:D5")
}

test "a light that opens one step late breaks the wave" {
  tab = open_tab("/")
  tab.click("Make a green wave")
  expect tab.value("Green from") == "11"
  tab.type("Green from", "12")
  expect tab.texts(css(".verdict")) == ["A lone car stops at 1 of 4 lights, for 1 step."]
  expect tab.is_enabled("Make a green wave")
}

fn bottlenecks(tab: BrowserTab) -> List<Text> { tab.texts(css(".bottleneck")) }

fn warning(crossing: Str, lengths: Str) -> Text {
  "Groups may split at {crossing}, which is green for {lengths} at the first light."
}

test "a wave's shorter green is named, for as long as there's a wave and it's shorter" {
  tab = open_tab("/")
  tab.click("Make a green wave")
  expect bottlenecks(tab).is_empty()
  tab.click("Undo")
  tab.click("Mill")
  expect bottlenecks(tab).is_empty()
  tab.click("Make a green wave")
  expect bottlenecks(tab) == [warning("Main & Mill", "5 steps against 9")]

  tab.click("Main & Mill")
  tab.type("Green for", "9")
  expect bottlenecks(tab).is_empty()
  tab.type("Green for", "1")
  expect bottlenecks(tab) == [warning("Main & Mill", "1 step against 9")]
  tab.type("First car on", "1")
  expect bottlenecks(tab).is_empty()
}

test "of two shorter greens, the one that a car meets first is named" {
  tab = open_tab("/")
  choose(tab, "Rush Hour")
  tab.click("Garden")
  tab.click("Make a green wave")
  expect bottlenecks(tab) == [warning("Garden & Mill", "2 steps against 11")]
  tab.click("Garden & Mill")
  tab.type("Green for", "11")
  expect bottlenecks(tab) == [warning("Harbor & Garden", "9 steps against 11")]
}

test "a crossing's two streets share its pitch, and divide its bar" {
  tab = open_tab("/")
  tab.type("Pitch", "10")
  tab.type("Green from", "3")
  tab.type("Green for", "13")
  expect tab.texts(css(".crossing .reading")) == ["A5", "step 3", "13 steps"]
  tab.click("Depot")
  expect tab.texts(css(".crossing h3")) == ["Main & Depot"]
  expect tab.texts(css(".crossing .reading")) == ["A5", "step 1", "1 step"]
}

test "cars that are already on the street keep their kind" {
  tab = open_tab("/")
  tab.set_frame_rate(15)
  tab.type("Kind", "Scooter: bells")
  tab.click("Play")
  wait(12s)
  kinds = heard().filter(note => note.street == :main).map(note => note.vehicle)
  expect kinds.first() == Vehicle.taxi and kinds.last() == Vehicle.scooter
}

test "when a street stops sending cars, those on it finish their trips" {
  tab = open_tab("/")
  tab.set_frame_rate(15)
  buses = tab.count(css(".map .car.street-depot"))
  tab.click("Depot")
  tab.click("Send cars")
  expect buses > 0 and tab.count(css(".map .car.street-depot")) == buses
  tab.click("Play")
  wait(8s)
  expect tab.count(css(".map .car.street-depot")) == 0
}

test "a queue that runs off the map is counted there" {
  tab = open_tab("/")
  tab.type("Green for", "1")
  tab.type("One every", "2")
  tab.type("First car on", "1")
  expect tab.texts(css(".cars .reading")) == ["2 steps", "step 1"] and tab.count(css(".jam")) == 0

  // Two cars are on the first block, which holds seven. In two bars 16 more come, and two cross.
  tab.click("Play")
  wait(4700ms)
  expect tab.texts(css(".jam")) == [
    "9 cars are queued off the map. Lengthen a green, or send fewer. Start over brings fresh traffic.",
  ]
  expect tab.texts(css(".street-main .backlog")) == ["+9"]

  for _ in 0..3 { tab.press("ctrl+z") }
  expect groove_name(tab) == "Morning Commute" and tab.count(css(".jam")) == 1
  tab.click("Start over with fresh traffic")
  expect tab.count(css(".jam")) == 0
}

const jammed_link = "/#g1-641491013134012f7147c157c101c98949a5e525d8a5357608410"

test "all of the message about a jam shows at 1280 by 720, and so does one about a wave" {
  set_time_limit(120s)
  tab = open_tab(jammed_link)
  tab.resize(1280, 720)
  wait(6s)
  expect not tab.is_visible("Opened a shared groove.")
  expect tab.has_text(css(".jam"), "21 cars are queued off the map.")
  expect is_inside(tab.bounding_box(css(".jam")), tab.bounding_box(css(".panel")))
  expect tab.bounding_box(css("html")).height == 720.0
  expect not tab.bounding_box(css(".jam")).overlaps(tab.bounding_box(css(".cars")))

  tab.click("Make a green wave")
  tab.type("Green for", "13")
  expect bottlenecks(tab) == [warning("Main & Mill", "9 steps against 13")]
  for message in [css(".bottleneck"), css(".jam")] {
    expect is_inside(tab.bounding_box(message), tab.bounding_box(css(".panel")))
    expect not tab.bounding_box(message).overlaps(tab.bounding_box(css(".cars")))
  }

  expect tab.bounding_box(css("html")).height == 720.0
}

test "on every route, in every window, the panel shows each of its messages whole" {
  set_time_limit(120s)

  // The route is jammed, and its first green is its longest.
  street = Street.all[each(0..5)]
  var jammed = Preset.morning_commute.groove()
  jammed.sections[0].stream(street).interval = 2
  for i, crossing in street.crossings() {
    jammed.sections[0].set_green(crossing, street, Green {
      start: 0,
      length: if i == 0 { 2 } else { 1 },
    })
  }

  tab = open_tab("/#{groove_code.encode(jammed)}")
  tab.click(street.short_title)
  tab.click("Make a green wave")
  expect tab.count(css(".jam")) == 1 and bottlenecks(tab).size == 1
  for (width, height) in [
    (1280, 720), (1280, 600), (1024, 768), (1366, 650), (1536, 900), (1920, 1080), (360, 740),
  ] {
    tab.resize(width, height)
    panel = tab.bounding_box(css(".panel"))
    for message in tab.bounding_boxes(css(".panel p")) { expect is_inside(message, panel) }
  }
}

test "each control changes its own part of the selected route, and nothing else" {
  street = Street.all[each(0..5)]
  crossing = street.crossings()[2]
  tab = open_tab("/")
  tab.press("{Int(street) + 1}")
  tab.click(crossing.title())
  tab.type("Kind", "Sweeper: shaker")
  tab.type("Pitch", "2")
  tab.type("Green from", "6")
  tab.type("Green for", "3")
  tab.type("One every", "11")
  tab.type("First car on", "10")
  tab.click("Send cars")

  var edited = Preset.morning_commute.groove()
  edited.sections[0].stream(street) = Stream {
    vehicle: :sweeper,
    interval: 11,
    first: 9,
    is_open: false,
  }

  edited.sections[0].degree(crossing) = 2
  edited.sections[0].set_green(crossing, street, Green { start: 5, length: 3 })
  expect tab.stored(:local, "open-groove") == "\"{groove_code.encode(edited)}\""

  // The pitch is D4, which a sweeper plays two octaves up.
  expect heard().map(note => (note.crossing, note.vehicle, note.pitch))
    == [(crossing, :sweeper, 86)]
}

test "on any route, open or closed, the wave's button changes only that route's offsets" {
  street = Street.all[each(0..5)]
  var groove = Preset.night_bus.groove()
  is_open = each(false, true)
  for edit stream in groove.sections[0].streams { stream.is_open = is_open }
  tab = open_tab("/#{groove_code.encode(groove)}")
  tab.click(street.short_title)
  tab.click("Make a green wave")

  for crossing in street.crossings() {
    start = (groove.sections[0].stream(street).first + crossing.cell_on(street)) % steps_per_bar
    groove.sections[0].set_green(crossing, street, Green {
      ..groove.sections[0].green(crossing, street),
      start,
    })
  }

  expect tab.stored(:local, "open-groove") == "\"{groove_code.encode(groove)}\""
}

test "the verdict and the map's band follow the selected route" {
  street = Street.all[each(0..5)]
  lights = if street is :depot | :mill { 3 } else { 4 }
  band = css(".wave.street-{street.name}")
  tab = open_tab("/")
  tab.click(street.short_title)
  tab.type("First car on", "3")
  tab.click("Make a green wave")
  expect tab.texts(css(".verdict")) == ["A lone car rolls through all {lights} lights."]
  expect tab.count(band) == 1 and tab.count(css(".strip .wait")) == 0

  tab.type("First car on", "1")
  expect tab.texts(css(".verdict")) == ["A lone car stops at 1 of {lights} lights, for 2 steps."]
  expect tab.count(band) == 0 and tab.count(css(".strip .wait")) == 1
}

test "a wave that would move a pinned light is refused on both its streets, and the panel says why" {
  groove = with_pins([:main_depot, :main_garden])
  tab = open_song(groove)
  for (route, lights) in [("Main", "Main & Depot, Main & Garden"), ("Depot", "Main & Depot")] {
    tab.click(route)
    expect tab.is_disabled("Make a green wave")
    expect tab.texts(css(".blocked")) == ["To make a green wave, unpin {lights}."]
    tab.press("w")
    expect saved_song(tab) == groove and groove_name(tab) == "Shared groove"
  }

  tab.click("Mill")
  expect tab.is_enabled("Make a green wave") and tab.count(css(".blocked")) == 0
}

// Main & Depot is 7 cells along, and opens on step 1.
test "a wave is made round a pinned light that already opens as the first car arrives" {
  tab = open_song(with_pins([:main_depot]))
  tab.type("First car on", "11")
  expect tab.is_disabled("Make a green wave")
  tab.type("First car on", "10")
  expect tab.count(css(".blocked")) == 0
  tab.click("Make a green wave")
  expect tab.texts(css(".verdict")) == ["A lone car rolls through all 4 lights."]
  expect tab.texts(css(".crossing .reading")) == ["E4", "step 1", "9 steps"]
}

const meddlings: List<Text> = [
  "Pin", "Pin", "Shuffle the lights", "Green from", "Green for", "First car on", "w", "ctrl+z",
  "ctrl+shift+z",
]

test "whatever is done, a pinned light keeps its timing, and a wave that's made stops no car" {
  set_time_limit(120s)
  tab = open_song(with_pins([:main_mill, :harbor_garden]))
  var dice = random.new(each(0..3))
  tab.reload()
  for _ in 0..60 {
    tab.click(css(".at-{Crossing.all[dice.below(9)].name} .pitch"))
    tab.press("{1 + dice.below(5)}")
    (before, meddling) = (saved_song(tab).sections[0], meddlings[dice.below(meddlings.size)])
    match meddling {
      "w" | "ctrl+z" | "ctrl+shift+z" => tab.press(meddling)
      "Pin" | "Shuffle the lights" => tab.click(meddling)
      else => if tab.is_enabled(meddling) { tab.type(meddling, "{1 + dice.below(13)}") }
    }

    after = saved_song(tab).sections[0]
    for crossing in Crossing.all.filter(it => before.is_pinned(it) or after.is_pinned(it)) {
      expect after.signal(crossing) == before.signal(crossing)
    }

    if meddling == "w" and after != before { expect tab.count(css(".verdict.flowing")) == 1 }
  }
}
