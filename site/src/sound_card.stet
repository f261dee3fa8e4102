// The browser's live audio, and its clock. It's a port so that a test can run that clock.
import browser
import ./groove { Groove }
import ./mixer { Mixer }
import ./score { Note }

pub data AudioClock { seconds: F64, is_running: Bool }

pub port SoundCard {
  wake()

  // It's none until the first `wake`, and in a browser that has no sound.
  clock() -> AudioClock?

  // `step_time` is when the note's step strikes, on the audio clock.
  play(note: Note, groove: Groove, step_time: F64)
}

var output: (AudioContext, Mixer)? = none

pub data WebSoundCard {}

pub WebSoundCard is SoundCard {
  fn wake(self) { wake_output() }
  fn clock(self) -> AudioClock? { read_clock() }
  fn play(self, note: Note, groove: Groove, step_time: F64) { mix(note, groove, step_time) }
}

fn wake_output() {
  if @output is some((context, _)) {
    resume(context)
  } else if window.supports("AudioContext") {
    context = AudioContext()
    @output = (context, Mixer(context))
  }
}

fn read_clock() -> AudioClock? {
  (context, _) = try @output
  AudioClock { seconds: context.current_time, is_running: context.state == :running }
}

fn mix(note: Note, groove: Groove, step_time: F64) {
  if edit @output is some((_, desk)) { desk.play(note, groove, step_time) }
}

// A browser slows the timers of a tab that's hidden and silent, to as little as one a minute, but
// it always reports a sound's end at once. So this also plays a silence of that length.
pub fn wait_unthrottled(time: Duration) {
  (context, _) = @output else return await sleep(time)
  if context.state != :running { return await sleep(time) }

  silence = ConstantSourceNode(context, offset: 0)
  silence.connect(context.destination)
  silence.start()
  silence.stop(context.current_time + F64(time.ms()) / 1000.0)
  await race(() => await sleep(time), () => { _ = await silence.next_ended() })
}

// A phone suspends the sound for a call. If it won't resume, the next press of Play asks again.
action resume(context: AudioContext) {
  restart if running

  await context.resume() catch _ { return }
}
