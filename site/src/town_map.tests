import test_tabs { BrowserTab, css, open_tab, wait }
import ./helpers { is_inside, open_song, pick_section }
import ./listening { Listener }
import ./presets { Preset }
import ./score
import ./signal { Signal }
import ./song_clock { lead_in_steps }
import ./songs { verse_and_chorus, with_pins }
import ./speaker { Speaker }

with test_tabs, Speaker = Listener {}

fn has_car_at(tab: BrowserTab, street: Str, x: Str, y: Str) -> Bool {
  tab.count(css(".map .car.street-{street}[transform^='translate({x} {y})']")) == 1
}

test "each dial shows its crossing's pitch and both greens" {
  tab = open_tab("/")
  expect tab.texts(css(".pitch")) == ["E4", "A4", "D5", "C5", "A3", "E5", "G4", "C4", "A3"]

  // Main Street has nine steps from nine o'clock, and Mill Way five from half past four.
  (main, mill) = (css(".at-main_mill .arc.street-main"), css(".at-main_mill .arc.street-mill"))
  expect tab.attribute(main, "stroke-dasharray") == "9 16"
  expect tab.attribute(main, "transform") == "rotate(180)"
  expect tab.attribute(mill, "stroke-dasharray") == "5 16"
  expect tab.attribute(mill, "transform") == "rotate(45)"
}

test "a taxi waits at Main Street's first light, and crosses when the first step turns it green" {
  tab = open_tab("/")
  expect has_car_at(tab, "main", "6.50", "4.50") and tab.count(css(".at-main_depot .green")) == 0
  expect tab.count(css(".car.street-main .brake-glow")) == 3

  tab.click("Play")
  wait(80ms)
  tab.click("Pause")
  wait(2s)
  expect has_car_at(tab, "main", "7.50", "4.50")
  expect tab.attribute(css(".at-main_depot .hand"), "transform") == "rotate(11.25)"
  expect tab.attribute(css(".of-main_depot .now"), "x") == "0"
  expect tab.count(css(".at-main_depot .green.street-main")) == 1
  expect tab.count(css(".ripple.street-main[cx='7.5']")) == 1
}

test "the map shows every car in its cell, and every lamp as its light is" {
  tab = open_tab("/")
  tab.set_frame_rate(15)
  for _ in 0..4 {
    tab.click("Play")
    wait(550ms)
    tab.click("Pause")
    wait(1s)

    town = score.warmed_up(
      Preset.morning_commute.groove(),
      steps: lead_in_steps + Speaker.play.calls.size,
    )
    for lane in town.lanes {
      name = lane.street.name
      expect tab.count(css(".map .car.street-{name}")) == lane.entered - lane.exited
      for at, cell in lane.cells {
        pose = pose_on(lane.street, F64(at))
        expect cell is none or has_car_at(tab, name, pose.x.to_fixed(2), pose.y.to_fixed(2))
      }

      for crossing in lane.street.crossings() {
        place = pose_on(lane.street, F64(crossing.cell_on(lane.street))).transform()
        expect tab.count(css(".lamp.green.street-{name}[transform='{place}']"))
          == Int(town.is_green(crossing, lane.street))
      }
    }
  }
}

test "a car glides from one cell to the next as its step goes by" {
  tab = open_tab("/")
  tab.click("Play")
  wait(50ms)
  expect has_car_at(tab, "main", "6.83", "4.50")
  wait(50ms)
  expect has_car_at(tab, "main", "7.17", "4.50")
}

test "no crossing is ever drawn with two greens" {
  tab = open_tab("/")
  tab.set_frame_rate(15)
  tab.click("Play")
  always(() => tab.count(css(".lamp.green + .lamp.green")) == 0, () => wait(3s))
  expect tab.count(css(".lamp + .lamp.green")) > 0
}

test "clicking a crossing selects a route through it, and clicking a street a crossing on it" {
  tab = open_tab("/")
  tab.click(css(".at-garden_mill .pitch"))
  expect tab.count(css(".at-garden_mill.selected, .curb.street-garden.selected")) == 2
  tab.click(css(".road.street-harbor text"))
  expect tab.count(css(".at-main_harbor.selected, .curb.street-harbor.selected")) == 2
}

test "a green wave is drawn as a band that the street's first car leads" {
  tab = open_tab("/")
  band = css(".wave.street-main")
  expect tab.count(band) == 0
  tab.type("Green for", "5")
  tab.click("Make a green wave")

  // A car that set off on step 3 has gone 60 cells. Its band starts at 55.5, or 57 along the path.
  expect tab.attribute(band, "stroke-dasharray") == "5 11"
  expect tab.attribute(band, "stroke-dashoffset") == "-57"
}

fn shown_section(tab: BrowserTab) -> (Text, Text?, Int, Text) {
  (
    tab.texts(css(".pitch"))[0],
    tab.attribute(css(".at-main_depot .arc.street-main"), "transform"),
    tab.count(css(".wave.street-main")),
    tab.texts(css(".instrument"))[0],
  )
}

test "the map and the score's instruments change to each section with its first step" {
  set_time_limit(120s)
  var song = verse_and_chorus()
  song.sections[1].degree(:main_depot) = 0
  song.sections[1].stream(:main).vehicle = :bus
  tab = open_song(song)
  tab.click("Play")
  wait(4750ms)
  expect shown_section(tab) == ("E4", "rotate(-90)", 0, "marimba")
  wait(150ms)
  expect shown_section(tab) == ("A3", "rotate(135)", 1, "bass")
}

// The lights that the map marks as pinned, and those that the chart does.
fn marked(tab: BrowserTab) -> (List<Crossing>, List<Crossing>) {
  (
    Crossing.all.filter(it => tab.count(css(".at-{it.name} .pin")) == 1),
    Crossing.all.filter(
      it => tab.count(css(".timing [aria-label='{it.title()}'][aria-description=Pinned] .pin")) == 1
    ),
  )
}

test "the map and the chart mark a pinned light alone, on both its routes, until it's unpinned" {
  tab = open_tab("/")
  tab.click("Pin")
  for route in ["Main", "Depot"] {
    tab.click(route)
    expect marked(tab) == ([:main_depot], [:main_depot]) and tab.count(css(".pin")) == 2
  }

  tab.click("Pin")
  expect tab.count(css(".pin")) == 0
}

test "the map marks the playing section's pins, and the chart the selected section's" {
  set_time_limit(120s)
  var song = verse_and_chorus()
  song.sections[0].is_pinned(:main_mill) = true
  song.sections[1].is_pinned(:main_harbor) = true
  tab = open_song(song)
  tab.click("Play")
  pick_section(tab, 2)
  expect marked(tab) == ([:main_mill], [:main_harbor])
  wait(4900ms)
  pick_section(tab, 1)
  expect marked(tab) == ([:main_harbor], [:main_mill])
}

test "with all nine pinned, the marks hide no pitch or name, and the panel's messages show whole" {
  set_time_limit(120s)

  // Every street is jammed, so its sign is long, and this key has sharps and flats.
  var song = with_pins(Crossing.all)
  song.key.root = 1
  for edit stream in song.sections[0].streams { stream.interval = 2 }
  song.sections[0].signals.fill(Signal { offset: 0, split: 7 })
  song.sections.push(song.sections[0])
  tab = open_song(song)
  pick_section(tab, 2)
  tab.click("Start over with fresh traffic")
  (width, height) = [(1280, 720), (390, 800)][each(0, 1)]
  tab.resize(width, height)
  for street in Street.all {
    tab.click(street.short_title)
    (marks, panel) = (tab.bounding_boxes(css(".pin")), tab.bounding_box(css(".panel")))
    expect marks.size == 9 + street.crossings().size
    for words in tab.bounding_boxes(css(".map text, .timing span:not(.pin)")) {
      expect not marks.any(mark => mark.overlaps(words))
    }

    for mark in marks {
      expect mark.width >= 10.0
      expect is_inside(mark, panel) or is_inside(mark, tab.bounding_box(css(".map")))
    }

    expect tab.count(css(".verdict, .elsewhere, .blocked, .jam")) == 4
    for message in tab.bounding_boxes(css(".panel p")) {
      expect is_inside(message, panel) and not message.overlaps(tab.bounding_box(css(".cars")))
    }
  }

  expect not tab.overflows_horizontally(css("html"))
  if width == 1280 { expect tab.bounding_box(css("html")).height == 720.0 }
}
