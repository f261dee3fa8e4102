import test_tabs { css, open_tab }

with test_tabs

test "a newcomer is led to a green wave, and isn't led again" {
  tab = open_tab("/")
  tab.click("Start the traffic")
  expect tab.texts(css(".coach strong")) == ["Hear the marimba stutter?"]
  tab.click("Make a green wave")
  expect tab.texts(css(".coach strong")) == ["Now the taxis flow."]

  tab.reload()
  tab.click("Start the traffic")
  expect tab.count(css(".coach")) == 0
}

// A laptop's window is this small when it's zoomed to 200%.
test "the help lists the keys in a small window too" {
  tab = open_tab("/")
  tab.resize(640, 400)
  tab.press("?")
  expect tab.is_visible("Play or pause")
}

test "the help says that a pin keeps a light's timing, and not its riff" {
  tab = open_tab("/")
  tab.press("?")
  expect tab.has_text(css("dialog"), "Pin a light to keep its timing.")
  expect tab.has_text(css("dialog"), "Its riff can still change")
}

test "it fits a phone" {
  tab = open_tab("/")
  tab.resize(360, 740)
  expect not tab.overflows_horizontally(css("html"))
}

test "a narrow window shows all that a wide one does, with the help open or closed" {
  set_time_limit(120s)

  tab = open_tab("/")
  if each(false, true) { tab.press("?") }
  wide = tab.screen()
  for width in [900, 640, 360] {
    tab.resize(width, 740)
    expect tab.screen() == wide
  }
}

test "random use doesn't break it" {
  set_time_limit(180s)
  tab = open_tab("/")
  tab.set_frame_rate(8)
  tab.run_random_steps(60)
}
