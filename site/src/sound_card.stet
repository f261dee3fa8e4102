// The browser's live audio, and its clock. It's a port so that a test can run that clock.
import browser
import ./groove { Groove }
import ./mixer { Mixer }
import ./score { Note }

pub data AudioClock { seconds: F64, is_running: Bool }

pub port SoundCard {
  wake()

  // It's none until the first `wake`, and in a browser that has no sound.
  clock() -> AudioClock?

  // `step_time` is when the note's step strikes, on the audio clock.
  play(note: Note, groove: Groove, step_time: F64)
}

var output: (AudioContext, Mixer)? = none

pub data WebSoundCard {}

pub WebSoundCard is SoundCard {
  fn wake(self) { wake_output() }
  fn clock(self) -> AudioClock? { read_clock() }
  fn play(self, note: Note, groove: Groove, step_time: F64) { mix(note, groove, step_time) }
}

fn wake_output() {
  if @output is some((context, _)) {
    resume(context)
  } else if window.supports("AudioContext") {
    context = AudioContext()
    @output = (context, Mixer(context))
  }
}

fn read_clock() -> AudioClock? {
  (context, _) = try @output
  AudioClock { seconds: context.current_time, is_running: context.state == :running }
}

fn mix(note: Note, groove: Groove, step_time: F64) {
  if edit @output is some((_, desk)) { desk.play(note, groove, step_time) }
}

// A phone suspends the sound for a call. If it won't resume, the next press of Play asks again.
action resume(context: AudioContext) {
  restart if running

  await context.resume() catch _ { return }
}
