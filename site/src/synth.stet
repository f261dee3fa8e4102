// Works out each instrument's sound, sample by sample. `rate` is always samples in a second.
import math { tau }
import random
import ./music { hertz }
import ./vehicle { Vehicle }

// A sine wave at a multiple of the pitch. It falls to about a third of its level in `decay`
// seconds.
data Partial { ratio: F64, level: F64, decay: F64 }

fn sine(ratio: F64, level: F64, decay: F64) -> Partial { Partial { ratio, level, decay } }

const marimba = [sine(1.0, 1.0, 0.22), sine(4.0, 0.4, 0.05), sine(9.9, 0.14, 0.015)]
const bells = [sine(1.0, 1.0, 0.5), sine(2.76, 0.3, 0.2), sine(5.4, 0.12, 0.08)]

// The first two are a little out of tune with each other, which makes the tone shimmer.
const electric_piano = [
  sine(1.0, 1.0, 0.45), sine(1.004, 0.3, 0.45), sine(2.0, 0.4, 0.25), sine(3.0, 0.16, 0.14),
  sine(7.0, 0.07, 0.04),
]

// The overtones carry the line on a small speaker, which can't play the lowest pitches.
const bass = [
  sine(1.0, 1.0, 0.24), sine(2.0, 0.6, 0.18), sine(3.0, 0.4, 0.12), sine(4.0, 0.25, 0.09),
  sine(6.0, 0.12, 0.05),
]

// A string that's plucked a fifth of the way along.
const guitar = List.filled_by(12, i => {
  harmonic = F64(i + 1)
  sine(harmonic, (harmonic * tau / 10.0).sin() / harmonic.pow(1.4), 0.3 / harmonic.pow(0.7))
})

// How long a note lasts, and its peak, which sets the instruments' balance.
data Voice { seconds: F64, peak: F64 }

table voice_of(vehicle: Vehicle) -> Voice {
  :taxi    => Voice { seconds: 1.0, peak: 0.5 }
  :coupe   => Voice { seconds: 1.6, peak: 0.32 }
  :scooter => Voice { seconds: 1.8, peak: 0.18 }
  :van     => Voice { seconds: 1.2, peak: 0.28 }
  :bus     => Voice { seconds: 0.8, peak: 0.62 }
  :truck   => Voice { seconds: 0.45, peak: 0.62 }
  :sweeper => Voice { seconds: 0.2, peak: 0.24 }
}

pub fn note_samples(vehicle: Vehicle, pitch: Int, rate: F64) -> List<F32> {
  voice = voice_of(vehicle)
  var wave = List.filled(sample_count(voice.seconds, rate), 0.0)
  match vehicle {
    :taxi => ring(edit wave, marimba, pitch, rate)
    :coupe => ring(edit wave, electric_piano, pitch, rate)
    :scooter => ring(edit wave, bells, pitch, rate)
    :van => ring(edit wave, guitar, pitch, rate)
    :bus => ring(edit wave, bass, pitch, rate)
    :truck => beat_drum(edit wave, pitch, rate)
    :sweeper => shake(edit wave, pitch, rate)
  }

  finish(wave, voice.peak, rate)
}

pub fn sample_count(seconds: F64, rate: F64) -> Int {
  (seconds * rate).round().to_int() else panic("a sound's length isn't a number")
}

fn ring(edit wave: [F64], partials: [Partial], pitch: Int, rate: F64) {
  for partial in partials {
    frequency = hertz(pitch) * partial.ratio
    if frequency >= rate / 2.0 { continue }

    // Turning a point about the origin is much cheaper than a sine and a power for each sample.
    (turn, fade) = (tau * frequency / rate, (-1.0 / (partial.decay * rate)).exp())
    (cos, sin) = (fade * turn.cos(), fade * turn.sin())
    var x = partial.level, y = 0.0
    for edit sample in wave {
      sample += y
      (x, y) = (x * cos - y * sin, x * sin + y * cos)
    }
  }
}

// A skin that starts sharp and drops to its pitch. A low one is a kick, and from about A2 upward it
// gains the rattle of a snare.
fn beat_drum(edit wave: [F64], pitch: Int, rate: F64) {
  rattle = (F64(pitch - 45) / 5.0).clamp(0.0, 1.0)
  turn = tau * hertz(pitch) / rate
  var noise = random.new(pitch), angle = 0.0
  for i in 0..wave.size {
    time = F64(i) / rate
    skin = angle.sin() * (-time / (0.11 - 0.06 * rattle)).exp()
    hiss = 0.15 * (-time / 0.004).exp() + 0.6 * rattle * (-time / 0.05).exp()
    wave[i] = skin + hiss * (2.0 * noise.float() - 1.0)
    angle += turn * (1.0 + (3.0 - 2.0 * rattle) * (-time / 0.014).exp())
  }
}

// Bright noise, with a short ping at the pitch.
fn shake(edit wave: [F64], pitch: Int, rate: F64) {
  ring(edit wave, [sine(1.0, 0.45, 0.035)], pitch, rate)
  var noise = random.new(pitch), previous = 0.5
  for i in 0..wave.size {
    (time, grain) = (F64(i) / rate, noise.float())
    wave[i] += (grain - previous) * min(time / 0.006, 1.0) * (-time / 0.03).exp()
    previous = grain
  }
}

// Scales the wave to its peak, and fades both ends so that it doesn't click.
fn finish(wave: [F64], peak: F64, rate: F64) -> List<F32> {
  var loudest = 0.0
  for sample in wave { loudest = max(loudest, sample.abs()) }
  gain = if loudest > 0.0 { peak / loudest } else { 0.0 }
  List.filled_by(wave.size, i => {
    fade_in = min(F64(i) / (0.0015 * rate), 1.0)
    fade_out = min(4.0 * F64(wave.size - 1 - i) / F64(wave.size), 1.0)
    F32(wave[i] * gain * fade_in * fade_out)
  })
}

// The echo of a clap between buildings: soft noise that dies away. Each ear gets its own seed.
pub fn echo_samples(seed: Int, rate: F64) -> List<F32> {
  var noise = random.new(seed), smoothed = 0.0
  List.filled_by(sample_count(1.6, rate), i => {
    smoothed += 0.3 * (2.0 * noise.float() - 1.0 - smoothed)
    F32(smoothed * (-F64(i) / (0.28 * rate)).exp())
  })
}
