// Records a groove's opening bars through the same mixer that plays them, but faster than real
// time.
import browser
import ./groove { Groove }
import ./mixer { Mixer }
import ./score
import ./signal { steps_per_bar }
import ./synth
import ./wav

pub const recorded_bars = 8

const sample_rate = 44_100

// The limiter starts out turned down, so it gets this much silence first, which is then cut off.
const lead_seconds = 0.5

// The last notes and their echo die away in this time.
const tail_seconds = 2.0

// Returns a WAV file.
pub fn record(groove: Groove) -> List<u8> {
  steps = recorded_bars * steps_per_bar
  seconds = lead_seconds + F64(steps) * groove.step_seconds() + tail_seconds
  context = OfflineAudioContext(2, synth.sample_count(seconds, F64(sample_rate)), sample_rate)

  var desk = Mixer(context)
  town = score.warmed_up(groove)
  for note in score.forecast(town, groove, town.step + steps) {
    if note.is_muted { continue }
    desk.play(note, groove, lead_seconds + F64(note.step - town.step) * groove.step_seconds())
  }

  sound = await context.start_rendering()
  (left, right) = (sound.get_channel_data(0).list(), sound.get_channel_data(1).list())
  start = synth.sample_count(lead_seconds, F64(sample_rate))
  wav.encode(left[start..], right[start..], sample_rate)
}
