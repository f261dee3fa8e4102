// The page's sound goes out through this port, so that a test can listen to it.
import ./groove { Groove }
import ./score { Note }
import ./sound_card { SoundCard }

pub port Speaker {
  // A browser allows sound only after a click or a key press, so this has to be called from one.
  wake()

  // Plays one step's notes at `due`, which is in `seconds_now`'s time.
  play(notes: [Note], groove: Groove, due: F64)
}

pub fn seconds_now() -> F64 { F64(Clock.monotonic_micros()) / 1_000_000.0 }

// The audio clock ticks coarsely, so following it exactly would make the beat uneven.
const tolerated_drift = 0.05

// A context takes a moment to start, so a note may wait for it until it's this many seconds late.
const tolerated_delay = 0.5

// The audio clock's time, less the page's.
var clock_offset = 0.0

pub data WebSpeaker {}

pub WebSpeaker is Speaker {
  fn wake(self) { SoundCard.wake() }
  fn play(self, notes: [Note], groove: Groove, due: F64) { schedule(notes, groove, due) }
}

// A stopped clock would save up notes and then play them all at once. So they wait here, where the
// next step's take their place.
action schedule(notes: List<Note>, groove: Groove, due: F64) {
  restart if running

  claim before SoundCard.play(_, _, _) {
    last SoundCard.clock returned some(reading) and reading.is_running
  }

  var audio = SoundCard.clock() else return
  while not audio.is_running {
    // A hidden tab gets no frames.
    await race(() => { _ = await Window.next_frame() }, () => await sleep(50ms))
    if seconds_now() > due + tolerated_delay { return }
    audio = SoundCard.clock() else return
  }

  offset = audio.seconds - seconds_now()
  if (offset - @clock_offset).abs() > tolerated_drift { @clock_offset = offset }
  step_time = max(due + @clock_offset, audio.seconds)
  for note in notes { SoundCard.play(note, groove, step_time) }
}
