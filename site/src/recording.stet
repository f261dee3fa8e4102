// Records a song once through, with the same mixer that plays it, but faster than real time.
import browser
import ./groove { Groove }
import ./mixer { Mixer }
import ./performance { Performance }
import ./signal { steps_per_bar }
import ./synth
import ./wav

const sample_rate = 44_100
const frames_per_piece = 10 * sample_rate

// The limiter starts out turned down, so it gets this much silence first, which is then cut off.
const lead_seconds = 0.5

// The last notes and their echo die away in this time.
const tail_seconds = 2.0

// The mixer is given a bar's notes this long before the bar begins.
const notice_seconds = 0.05

// How much of the latest recording has been made.
pub var percent_done = 0

// Returns a WAV file.
pub fn record(groove: Groove) -> Blob {
  seconds = time_of(groove, groove.bars() * steps_per_bar) + tail_seconds
  context = OfflineAudioContext(2, synth.sample_count(seconds, F64(sample_rate)), sample_rate)
  follow_progress(context)
  on_exit(() => follow_progress.stop())

  (_, sound) =
    await all(() => await perform(groove, context), () => await context.start_rendering())
  await to_wav(sound, synth.sample_count(lead_seconds, F64(sample_rate)))
}

// A piece at a time, since the longest song would otherwise take 700 MB and stall the music.
fn to_wav(sound: AudioBuffer, start: Int) -> Blob {
  var pieces: List<Blob> = [Blob([Uint8Array(wav.header(sound.length - start, sample_rate))])]
  for from in start..sound.length by frames_per_piece {
    (left, right) = (piece_of(sound, 0, from), piece_of(sound, 1, from))
    pieces.push(Blob([Uint8Array(wav.frames(left, right))]))

    // A hidden tab's timers can be a minute late.
    if Window.is_visible() { await sleep(0s) }
  }

  Blob(pieces)
}

fn piece_of(sound: AudioBuffer, channel: Int, from: Int) -> List<F32> {
  samples = Float32Array(min(frames_per_piece, sound.length - from))
  sound.copy_from_channel(samples, channel, buffer_offset: from)
  samples.list()
}

// The step is counted from the start of bar 1.
fn time_of(groove: Groove, step: Int) -> F64 { lead_seconds + F64(step) * groove.step_seconds() }

// A note costs time all the while that it waits to sound, so a long song's would take longer than
// playing it. Where the browser can suspend the rendering, each bar is held back until it's due.
fn perform(groove: Groove, context: OfflineAudioContext) {
  can_suspend = context.supports("suspend")
  var desk = Mixer(context), show = Performance(groove)
  for step in 0..groove.bars() * steps_per_bar {
    if can_suspend and step > 0 and step % steps_per_bar == 0 {
      // The next stop has to be set before the rendering goes on.
      _ = await all(
        () => await context.suspend(time_of(groove, step) - notice_seconds),
        () => if step > steps_per_bar { await context.resume() },
      )
    }

    for note in show.advance(groove) {
      if not note.is_muted { desk.play(note, groove, time_of(groove, step)) }
    }
  }

  if can_suspend and groove.bars() > 1 { await context.resume() }
}

action follow_progress(context: OfflineAudioContext) {
  restart if running

  loop {
    @percent_done =
      100 * synth.sample_count(context.current_time, F64(sample_rate)) / context.length
    await sleep(100ms)
  }
}
