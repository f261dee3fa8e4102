const test_rate = 16_000.0

// How much of the sound is at this pitch.
fn strength(samples: [F32], pitch: Int) -> F64 {
  turn = tau * hertz(pitch) / test_rate
  var x = 0.0, y = 0.0
  for i, sample in samples {
    x += F64(sample) * (turn * F64(i)).cos()
    y += F64(sample) * (turn * F64(i)).sin()
  }

  x * x + y * y
}

// A crossing's pitch is from 54 to 89.
test "every instrument is in tune across its range" {
  vehicle = Vehicle.all[each(0..7)]
  pitch = each(54, 69, 89) + 12 * vehicle.octave
  samples = note_samples(vehicle, pitch, test_rate)
  in_tune = strength(samples, pitch)
  for away in [-12, -1, 1, 12] { expect strength(samples, pitch + away) < in_tune }
}

test "every note can be heard, doesn't clip, and starts and ends in silence" {
  vehicle = Vehicle.all[each(0..7)]
  samples = note_samples(vehicle, each(54, 89) + 12 * vehicle.octave, test_rate)
  expect samples.any(sample => sample.abs() > 0.1) and samples.all(sample => sample.abs() < 0.7)
  expect samples[0] == 0.0 and samples[samples.size - 1] == 0.0
}

test "each kind of car has a sound of its own" {
  sounds = Vehicle.all.map(vehicle => note_samples(vehicle, 60, test_rate))
  for i, sound in sounds { expect not sounds[..i].has(sound) }
}
