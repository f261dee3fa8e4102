// A finger that scrolls a phone's page, and the taps and drags that begin in the same way.
import random
import test_tabs { BrowserTab, css, open_blank_tab, role, wait }
import ./helpers { chart_row, choose, groove_name, own_names, tempo_and_key, top_row }
import ./listening { Listener, heard }
import ./speaker { Speaker }

with test_tabs, Speaker = Listener {}

const panel_sliders: List<Text> = ["Pitch", "Green from", "Green for", "One every", "First car on"]

fn open_phone() -> BrowserTab {
  tab = open_blank_tab()
  tab.add_touch_screen()
  tab.resize(390, 800)
  tab.visit("/")
  tab.set_frame_rate(15)
  tab
}

// A target, a point on it, and how many pixels its coordinates count in.
data Spot { target: Text, x: F64, y: F64, unit: F64 }

// `share` is how far along the slider it is.
fn on_slider(tab: BrowserTab, name: Str, share: F64) -> Spot {
  target = role(:field, name)
  Spot { target, x: share * tab.bounding_box(target).width, y: 12.0, unit: 1.0 }
}

// The middle of a step, counted from 1.
fn on_chart(tab: BrowserTab, row: Str, step: Int) -> Spot {
  Spot { target: row, x: F64(step) - 0.5, y: 0.8, unit: tab.bounding_box(row).width / 16.0 }
}

fn touch(tab: BrowserTab, spot: Spot) { tab.finger_down(spot.target, spot.x, spot.y) }

// Slides the finger to a point that's so many pixels from the spot.
fn slide(tab: BrowserTab, spot: Spot, right: F64, down: F64) {
  tab.finger_move(spot.target, spot.x + right / spot.unit, spot.y + down / spot.unit)
}

fn scrolled(tab: BrowserTab) -> F64 { -tab.bounding_box(css("main")).y }

// Brings a point of the page as near to the window's middle as it goes.
fn center(tab: BrowserTab, y: F64) { tab.scroll_by(css("html"), 0.0, y - scrolled(tab) - 400.0) }

fn scroll_from(tab: BrowserTab, spot: Spot) {
  center(tab, scrolled(tab) + tab.bounding_box(spot.target).y)
  touch(tab, spot)
  before = scrolled(tab)
  slide(tab, spot, 0.0, 60.0)
  tab.finger_up()
  expect scrolled(tab) < before
}

test "a scroll that begins on a slider only scrolls, and a tap there edits" {
  set_time_limit(120s)
  tab = open_phone()
  touch(tab, on_slider(tab, "Green from", 0.78))
  tab.finger_up()
  expect tab.name_of(top_row()) == "Green from step 13 for 9"
  tab.click("Undo")

  for name in [Text("Green from")] + panel_sliders { scroll_from(tab, on_slider(tab, name, 0.78)) }
  expect groove_name(tab) == "Morning Commute"
  expect tab.name_of(top_row()) == "Green from step 1 for 9"
  expect heard().is_empty() and own_names(tab).is_empty()
  tab.click("Redo")
  expect tab.name_of(top_row()) == "Green from step 13 for 9"
}

test "a scroll from the chart's red leaves a lone car where it is, and a drag sends it afresh" {
  set_time_limit(120s)
  tab = open_phone()
  tab.click("Send a lone car")
  wait(3s)
  tab.click("Pause")
  wait(1s)
  place = tab.attribute(css(".map .car"), "transform")
  scroll_from(tab, on_chart(tab, top_row(), 13))
  expect tab.count(css(".map .car")) == 1 and tab.attribute(css(".map .car"), "transform") == place

  touch(tab, on_chart(tab, top_row(), 3))
  tab.finger_move(top_row(), 6.5, 0.8)
  tab.finger_up()
  expect tab.name_of(top_row()) == "Green from step 5 for 9"
  expect tab.count(css(".map .car")) == 0 and tab.is_visible("Back to the traffic")
  tab.click("Undo")
  expect tab.name_of(top_row()) == "Green from step 1 for 9" and tab.is_disabled("Undo")
}

test "a scroll from the chart's red doesn't bring back a groove that another tab has deleted" {
  set_time_limit(120s)
  first = open_phone()
  first.click("Make a green wave")
  second = open_phone()
  choose(second, "Delete")
  scroll_from(first, on_chart(first, top_row(), 7))
  expect own_names(first).is_empty() and own_names(second).is_empty()
}

test "a tap on the end of Tempo sets it, as one step" {
  set_time_limit(120s)
  tab = open_phone()
  tab.tap(css("#feel"))
  touch(tab, on_slider(tab, "Tempo", 0.99))
  tab.finger_up()
  expect tempo_and_key(tab) == "150 bpm · A minor pentatonic"
  tab.tap(css("#feel"))
  expect not tab.is_visible("Tempo")
  tab.tap("Undo")
  expect tempo_and_key(tab) == "100 bpm · A minor pentatonic" and tab.is_disabled("Undo")
}

// All that shows, is saved or has sounded, and where the cars are.
fn state_of(tab: BrowserTab) -> (Text, List<Text?>, Text?, Int) {
  saved = tab.stored_keys(:local).map(key => tab.stored(:local, key))
  last_car = tab.attribute(css(".map .car:last-child"), "transform")
  (tab.screen(), saved, last_car, heard().size)
}

// It finds the controls on the page, so it also tries any that's added later. Each swipe wavers
// sideways before the browser takes it for a scroll, and strays anywhere afterward.
test "wherever a scroll begins and however it wavers, it changes nothing at any moment" {
  set_time_limit(300s)
  controls = each(
    "input",
    "button",
    ".strip",
    "select, .face, .staff",
    ".floating-panel .slider > :nth-child(2)",
  )
  var dice = random.new(controls.size)
  tab = open_phone()
  for _ in 0..2 { tab.click("Shuffle the lights") }
  tab.click("Undo")
  tab.click("Main & Mill")
  tab.click("Send a lone car")
  wait(3s)
  tab.click("Pause")
  wait(1s)
  if controls.starts_with(".floating-panel") { tab.click(css("#feel")) }

  before = state_of(tab)
  top = scrolled(tab)
  for box in tab.bounding_boxes(css(controls)) {
    y = top + box.y + box.height / 2.0
    center(tab, y)
    start = scrolled(tab)
    down = if start > 100.0 { 1.0 } else { -1.0 }
    spot = Spot {
      target: css("main"),
      x: box.x + box.width * (0.05 + 0.9 * dice.float()),
      y,
      unit: 1.0,
    }

    wavering = 20.0 * dice.float() - 10.0
    touch(tab, spot)
    expect state_of(tab) == before
    for (right, along) in [(wavering, 0.0), (wavering, 22.0), (195.0 - spot.x, 20.0)] {
      slide(tab, spot, right, down * along + scrolled(tab) - start)
      expect state_of(tab) == before
    }

    tab.finger_up()
    expect state_of(tab) == before and scrolled(tab) != start
  }
}

test "a finger's tap or sideways drag does what the mouse does, as one step" {
  set_time_limit(300s)
  tab = open_phone()
  distance = each(0.0, 20.0, -40.0)
  on_sliders = panel_sliders.map(name => on_slider(tab, name, 0.78))
  for spot in on_sliders + [on_chart(tab, top_row(), 11), on_chart(tab, chart_row(:main_mill), 8)] {
    tab.point_at(spot.target, spot.x, spot.y)
    tab.pointer_down()
    tab.point_at(spot.target, spot.x + distance / spot.unit, spot.y)
    tab.pointer_up()
    by_mouse = tab.screen()
    tab.click("Undo")
    tab.click("Main & Depot")

    touch(tab, spot)
    slide(tab, spot, distance, 0.0)
    tab.finger_up()
    expect tab.screen() == by_mouse
    tab.click("Undo")
    expect groove_name(tab) == "Morning Commute" and tab.is_disabled("Undo")
  }
}
