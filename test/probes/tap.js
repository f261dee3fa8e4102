// Taps the page's live sound: each note that it starts, and what reaches the loudspeaker.
let context, meter;

// `due` is in seconds on the page's clock, and `lead` is how long before that the note was started.
const notes = [];

const start = AudioBufferSourceNode.prototype.start;
AudioBufferSourceNode.prototype.start = function (when = 0, ...rest) {
  const lead = when - this.context.currentTime;
  const sound = `${this.buffer.length} ${this.buffer.getChannelData(0)[500]}`;
  notes.push({ sound, due: performance.now() / 1000 + lead, lead });
  return start.call(this, when, ...rest);
};

const connect = AudioNode.prototype.connect;
AudioNode.prototype.connect = function (target, ...rest) {
  if (target instanceof AudioDestinationNode) {
    context = this.context;
    meter ??= new AnalyserNode(context, { fftSize: 32768 });
    connect.call(this, meter);
  }
  return connect.call(this, target, ...rest);
};

// How loud the output has just been.
function peak() {
  const samples = new Float32Array(meter.fftSize);
  meter.getFloatTimeDomainData(samples);
  return Math.max(...samples.map(Math.abs));
}
