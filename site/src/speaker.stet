// The page's sound goes out through this port, so that a test can listen to it.
import browser
import ./groove { Groove }
import ./mixer { Mixer }
import ./score { Note }

pub port Speaker {
  // A browser allows sound only after a click or a key press, so this has to be called from one.
  wake()

  // Plays one step's notes at `due`, which is in `seconds_now`'s time.
  play(notes: [Note], groove: Groove, due: F64)
}

pub fn seconds_now() -> F64 { F64(Clock.monotonic_micros()) / 1_000_000.0 }

// The audio clock ticks coarsely, so following it exactly would make the beat uneven.
const tolerated_drift = 0.05

// A context takes a moment to start, and the first beat shouldn't be lost to that.
const waking_seconds = 0.1

var output: (AudioContext, Mixer)? = none
var woken_at = 0.0

// The audio clock's time, less the page's.
var clock_offset = 0.0

pub data WebSpeaker {}

pub WebSpeaker is Speaker {
  fn wake(self) { wake_output() }
  fn play(self, notes: [Note], groove: Groove, due: F64) { schedule(notes, groove, due) }
}

fn wake_output() {
  if @output is some((context, _)) {
    resume(context)
  } else if window.supports("AudioContext") {
    context = AudioContext()
    @output = (context, Mixer(context))
  }

  @woken_at = seconds_now()
}

fn schedule(notes: [Note], groove: Groove, due: F64) {
  if edit @output is some((context, desk)) {
    // A stopped clock would save up the notes, and then play them all at once.
    if context.state != :running and seconds_now() > @woken_at + waking_seconds { return }

    offset = context.current_time - seconds_now()
    if (offset - @clock_offset).abs() > tolerated_drift { @clock_offset = offset }
    step_time = max(due + @clock_offset, context.current_time)
    for note in notes { desk.play(note, groove, step_time) }
  }
}

// A phone suspends the sound for a call. If it won't resume, the next press of Play asks again.
action resume(context: AudioContext) {
  restart if running

  await context.resume() catch _ { return }
}
