import test_tabs { open_tab, wait }
import ./groove_code
import ./presets { Preset }
import ./signal { Signal }
import ./wave { make_wave }

with test_tabs

fn download(groove: Groove) -> List<u8> {
  tab = open_tab("/#{groove_code.encode(groove)}")
  tab.click("Share")
  tab.click("Download 8 bars as WAV")

  // The browser renders in real time, which the page's clock outruns. So this polls, and leaves the
  // deadline to the test's time limit.
  while tab.downloads().is_empty() {
    expect not tab.is_visible("This browser couldn't record the groove.")
    wait(10ms)
  }

  expect tab.downloads().size == 1
  tab.downloads()[0].body
}

// The left channel's peak between two times in milliseconds, where 32767 is the loudest possible.
fn peak(file: [u8], from: Int, to: Int) -> Int {
  var loudest = 0
  for frame in from * 441 / 10..to * 441 / 10 {
    sample = file.le16(44 + 4 * frame) else panic("the recording is too short")
    loudest = max(loudest, Int(i16.wrap(sample)).abs())
  }

  loudest
}

test "the real mixer sounds each note on its step, with swing, and is quiet between them" {
  set_time_limit(120s)

  // One sweeper a bar crosses on steps 0, 6, 12 and 2, or a step later. Each step takes 100 ms.
  lateness = each(0, 1)
  var sparse = Groove { ..Preset.morning_commute.groove(), tempo: 150, swing: 100 }
  for edit stream in sparse.streams { stream.is_open = false }
  sparse.stream(:main) = groove.Stream { vehicle: :sweeper, interval: 16, first: 9 + lateness }
  make_wave(edit sparse, :main)

  file = download(sparse)
  expect file.size == 44 + 4 * 441 * 1480
  for step in [2, 6, 12, 16, 124] {
    onset = 100 * step + 133 * lateness
    expect peak(file, onset, onset + 25) > 10 * peak(file, onset - 25, onset)
  }
}

test "a town full of buses on one pitch doesn't clip" {
  set_time_limit(120s)

  var crowded = Preset.rush_hour.groove()
  crowded.streams.fill(groove.Stream { vehicle: :bus, interval: 2 })
  crowded.signals.fill(Signal { offset: 0, split: 7 })
  crowded.degrees.fill(5)
  expect 20_000 < peak(download(crowded), 0, 2000) < 32767
}
