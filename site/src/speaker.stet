// The page's sound goes out through this port, so that a test can listen to it.
import ./groove { Groove }
import ./score { Note }
import ./sound_card { SoundCard }

pub port Speaker {
  // A browser allows sound only after a click or a key press, so this has to be called from one.
  wake()

  // Plays one step's notes at `due`, which is in `seconds_now`'s time.
  play(notes: [Note], groove: Groove, due: F64)
}

pub fn seconds_now() -> F64 { F64(Clock.monotonic_micros()) / 1_000_000.0 }

// The audio clock ticks coarsely, so following it exactly would make the beat uneven.
const tolerated_drift = 0.05

// A context takes a moment to start, and the first beat shouldn't be lost to that.
const waking_seconds = 0.1

var woken_at = 0.0

// The audio clock's time, less the page's.
var clock_offset = 0.0

pub data WebSpeaker {}

pub WebSpeaker is Speaker {
  fn wake(self) { wake_output() }
  fn play(self, notes: [Note], groove: Groove, due: F64) { schedule(notes, groove, due) }
}

fn wake_output() {
  SoundCard.wake()
  @woken_at = seconds_now()
}

fn schedule(notes: [Note], groove: Groove, due: F64) {
  claim before SoundCard.play(_, _, _) {
    last SoundCard.clock returned some(reading) and reading.is_running
  }

  audio = SoundCard.clock() else return

  // A stopped clock would save up the notes, and then play them all at once.
  if not audio.is_running and seconds_now() > @woken_at + waking_seconds { return }

  offset = audio.seconds - seconds_now()
  if (offset - @clock_offset).abs() > tolerated_drift { @clock_offset = offset }
  step_time = max(due + @clock_offset, audio.seconds)
  for note in notes { SoundCard.play(note, groove, step_time) }
}
