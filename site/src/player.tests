import test_tabs { open_tab, wait }
import ./listening { Listener, heard_on }

with test_tabs, Speaker = Listener {}

// At 100 beats a minute a step takes 150 ms, and a bar 2.4 s.
test "the page is silent until Play, and then each crossing sounds its pitch" {
  tab = open_tab("/")
  wait(1s)
  expect Speaker.play.calls.is_empty()
  tab.click("Play")
  wait(2350ms)
  expect Speaker.wake.calls.size == 1
  expect heard_on(:main) == "0:E4 2:E4 4:C5 5:C5 8:D5 9:D5 12:A4 13:A4"
  expect heard_on(:depot) == "0:A1 1:A1 6:C2 7:C2 10:E2 11:E2"
}

test "steps are evenly spaced, on a slow screen and in a hidden tab" {
  tab = open_tab("/")
  tab.set_frame_rate(17)
  tab.click("Play")
  wait(1500ms)
  tab.hide()
  wait(1400ms)
  dues = Speaker.play.calls.map(call => call.args.due)
  expect dues.size == 20
  for i in 1..dues.size { expect (dues[i] - dues[i - 1] - 0.15).abs() < 0.00001 }
}

test "a pause neither drops nor repeats a note" {
  tab = open_tab("/")
  for _ in 0..2 {
    tab.click("Play")
    wait(700ms)
    tab.click("Pause")
    wait(5s)
  }

  expect heard_on(:main) == "0:E4 2:E4 4:C5 5:C5 8:D5 9:D5"
}
