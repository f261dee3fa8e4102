// Plays notes into a Web Audio context, placed left to right as on the map, with a little echo.
import browser
import ./geometry { center_of, map_width }
import ./groove { Groove }
import ./score { Note }
import ./synth
import ./vehicle { Vehicle }

pub type Mixer {
  context: BaseAudioContext,
  input: GainNode,
  // Each instrument's note is synthesized when it's first needed.
  sounds: Map<(Vehicle, Int), AudioBuffer> = Map(),
}

pub fn Mixer.new(context: BaseAudioContext) -> Mixer {
  input = GainNode(context, gain: 0.42)
  echo = ConvolverNode(
    context,
    buffer: to_buffer(context, [1, 2].map(ear => synth.echo_samples(ear, context.sample_rate))),
  )
  echo_level = GainNode(context, gain: 0.3)

  // An echo of the bass and the kick would only be mud.
  low_cut = BiquadFilterNode(context, type: :highpass, frequency: 250)

  // All nine crossings can sound at once.
  limiter = DynamicsCompressorNode(context, threshold: -7, knee: 4, ratio: 16, attack: 0.001)

  input.connect(limiter)
  input.connect(low_cut)
  low_cut.connect(echo)
  echo.connect(echo_level)
  echo_level.connect(limiter)
  limiter.connect(context.destination)
  Mixer { context, input }
}

// `step_time` is when the note's step strikes, on the context's clock.
pub fn Mixer.play(edit self, note: Note, groove: Groove, step_time: F64) {
  start = step_time + note.lag(groove) * groove.step_seconds()
  sound = @sound_of(note)
  source = AudioBufferSourceNode(@context, buffer: sound)
  level = GainNode(@context, gain: note.accent())
  place = StereoPannerNode(@context, pan: pan_of(note))
  if note.is_clipped {
    level.gain.set_target_at_time(0, start + 0.6 * groove.step_seconds(), 0.015)
  }

  source.connect(level)
  level.connect(place)
  place.connect(@input)
  source.start(start)
}

fn Mixer.sound_of(edit self, note: Note) -> AudioBuffer {
  if @sounds.get((note.vehicle, note.pitch)) is some(known) { return known }
  sound = to_buffer(@context, [synth.note_samples(note.vehicle, note.pitch, @context.sample_rate)])
  @sounds[(note.vehicle, note.pitch)] = sound
  sound
}

// The bass and the drums stay in the middle, where they anchor the rest.
fn pan_of(note: Note) -> F64 {
  if note.vehicle is :bus | :truck { return 0.0 }
  2.0 * center_of(note.crossing).x / map_width - 1.0
}

fn to_buffer(context: BaseAudioContext, channels: [List<F32>]) -> AudioBuffer {
  buffer = context.create_buffer(channels.size, channels[0].size, context.sample_rate)
  for i, samples in channels { buffer.copy_to_channel(samples, i) }
  buffer
}
