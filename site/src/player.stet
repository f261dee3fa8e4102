// Keeps time, and steps the performance along.
import ./groove { Groove }
import ./performance { Performance }
import ./speaker { Speaker, seconds_now }
import ./studio

pub var is_playing = false
pub var show = Performance(studio.groove)

// How much of the current step has gone by, from 0 to 1.
pub var progress = 1.0

// In seconds, on the monotonic clock.
var step_start = 0.0
var step_end = 0.0

// The step that's sounding, with a fraction for the time since it struck.
pub live playhead = max(F64(@show.step() - 1) + @progress, F64(@show.page_start()))

pub fn play() {
  Speaker.wake()
  @is_playing = true
}

pub fn toggle() {
  if @is_playing { @is_playing = false } else { play() }
}

// Goes back to the first bar, with fresh traffic.
pub fn rewind() { @show = Performance(studio.groove) }

pub fn load(chosen: Groove) {
  studio.change(it => it = chosen)
  rewind()
}

// A pause lets the current step finish, so that the cars come to rest on whole cells.
task animate {
  run while @is_playing or @progress < 1.0

  loop {
    _ = await Window.next_frame()
    keep_time()
  }
}

// A hidden tab gets no frames, but its music should go on.
task play_while_hidden {
  run while @is_playing

  loop {
    await sleep(25ms)
    if not Window.is_visible() { keep_time() }
  }
}

fn keep_time() {
  now = seconds_now()
  if @is_playing and now >= @step_end { begin_step(now) }
  @progress = if now >= @step_end { 1.0 } else { (now - @step_start) / (@step_end - @step_start) }
}

fn begin_step(now: F64) {
  length = studio.groove.step_seconds()

  // After a pause or a stall the beat starts afresh, so that missed notes don't all sound at once.
  @step_start = if now - @step_end < length { @step_end } else { now }
  @step_end = @step_start + length

  // The notes are due as the step ends, which leaves the speaker a whole step to place them
  // exactly.
  notes = @show.advance(studio.groove)
  Speaker.play(notes, studio.groove, @step_end)
}
