import test_tabs { open_tab, wait }
import ./presets { Preset }
import ./song_clock { lead_in_steps }
import ./sound_card { AudioClock }

with test_tabs

// These frames don't line up with the steps.
const frame_rate = 25

// An audio clock that reads 0 when the page is three seconds old. It may stop for a while, at a
// time that's counted from then.
data FakeCard { tick: F64 = 0.00001, speed: F64 = 1.0, stops_at: F64 = 0.0, stops_for: F64 = 0.0 }

FakeCard is SoundCard {
  fn wake(self) {}
  fn play(self, _note: Note, _groove: Groove, _step_time: F64) {}

  fn clock(self) -> AudioClock? {
    // During a frame, a fake reads the time of the frame before.
    lag = if seconds_now() > 3.0 { 1.0 / F64(frame_rate) } else { 0.0 }
    elapsed = seconds_now() + lag - 3.0
    run_time = elapsed - (elapsed - @stops_at).clamp(0.0, @stops_for)
    AudioClock {
      seconds: (run_time * @speed / @tick).floor() * @tick,
      is_running: not (@stops_at <= elapsed < @stops_at + @stops_for),
    }
  }
}

fn start_playing() {
  tab = open_tab("/")
  tab.set_frame_rate(frame_rate)
  wait(3s)
  tab.click("Play")
}

// For each note, its step counted from the first, and how many milliseconds it is off the beat on
// the audio clock. A step takes 150 ms, and its notes are due as it ends.
fn placements() -> List<(Int, Int)> {
  SoundCard.play.calls.map(call => {
    step = call.args.note.step - lead_in_steps
    time = (1000.0 * call.args.step_time).round().to_int() else panic("a note has no time")
    (step, time - 150 * (step + 1))
  })
}

test "every note of the score reaches the sound card, timed for the end of its step"
    with SoundCard = FakeCard {} {
  start_playing()
  wait(2350ms)
  groove = Preset.morning_commute.groove()
  expect SoundCard.wake.calls.size == 1
  expect SoundCard.play.calls.map(call => call.args.note)
    == score.forecast(score.warmed_up(groove), groove, lead_in_steps + 16)
  expect SoundCard.play.calls.all(call => call.args.groove == groove)
  expect placements().all(((_, lateness)) => lateness == 0)
}

test "an audio clock that ticks coarsely doesn't make the beat uneven"
    with SoundCard = FakeCard { tick: 0.043 } {
  start_playing()
  wait(2350ms)
  expect placements().size > 16 and placements().all(((_, lateness)) => lateness == 0)
}

// In 40 steps this clock gains 120 ms.
test "the sound stays within 50 ms of the cars when the audio clock drifts"
    with SoundCard = FakeCard { speed: 1.02 } {
  start_playing()
  wait(6100ms)
  expect placements().last()?.0 == 40
  for (step, lateness) in placements() { expect (lateness - 3 * step).abs() <= 50 }
}

test "the first beat is kept while the sound card starts"
    with SoundCard = FakeCard { stops_for: 0.04 } {
  start_playing()
  wait(100ms)

  // The audio clock lost 40 ms, so this is in time with the cars.
  expect placements() == List.filled(5, (0, -40))
}

test "the first beat is kept too if the tab is hidden while the sound card starts"
    with SoundCard = FakeCard { stops_for: 0.08 } {
  tab = open_tab("/")
  tab.set_frame_rate(frame_rate)
  wait(3s)
  tab.click("Play")
  wait(10ms)
  if each(false, true) { tab.hide() }
  wait(130ms)
  expect placements().map(it => it.0) == [0; 5]
}

test "a phone call's notes are dropped and not saved up, and the beat is back when it ends"
    with SoundCard = FakeCard { stops_at: 0.4, stops_for: 1.2 } {
  start_playing()
  wait(2050ms)
  expect Set.of(placements())
    == Set.of([(0, 0), (1, 0), (2, 0), (10, -1200), (11, -1200), (12, -1200), (13, -1200)])
}

test "a pitch that's chosen during a pause wakes the sound card, and is never timed in its past"
    with SoundCard = FakeCard { speed: 1.02 } {
  tab = open_tab("/")
  wait(3s)
  tab.type("Pitch", "5")
  wait(1s)
  tab.type("Pitch", "6")
  expect SoundCard.wake.calls.size == 2 and SoundCard.play.calls.size == 2
  expect SoundCard.play.calls.map(call => call.args.step_time)
    == SoundCard.clock.calls.filter_map(call => (try call.result)?.seconds)
}

// While the page is paused, a fake's time moves on only between waits.
fn wait_paused(seconds: Int) {
  for _ in 0..seconds * frame_rate { wait(1s / frame_rate) }
}

test "the first pitch that's tried is heard, though the sound card takes a moment to start"
    with SoundCard = FakeCard { stops_for: 0.3 } {
  tab = open_tab("/")
  tab.set_frame_rate(frame_rate)
  wait(3s)
  tab.type("Pitch", "5")
  wait_paused(1)
  expect SoundCard.play.calls.map(call => call.args.note.pitch) == [69]
}

// A phone allows sound only once a finger has lifted, so its first drag finds the clock stopped.
test "pitches that are tried before sound is allowed don't all sound when it is"
    with SoundCard = FakeCard { stops_for: 2.0 } {
  tab = open_tab("/")
  tab.set_frame_rate(frame_rate)
  wait(3s)
  for degree in 4..=10 {
    tab.type("Pitch", "{degree}")
    wait(150ms)
  }

  wait_paused(2)
  expect SoundCard.play.calls.size == 0
  tab.type("Pitch", "5")
  expect SoundCard.play.calls.map(call => call.args.note.pitch) == [69]
}
