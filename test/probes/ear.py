"""Plays a song in Chromium, in real time, and notes what it sounds and when."""
import time

from .devtools import open_page

TAP = """
window.notes = [];
const start = AudioBufferSourceNode.prototype.start;
AudioBufferSourceNode.prototype.start = function (when) {
  const due = performance.now() / 1000 + when - this.context.currentTime;
  notes.push([due, `${this.buffer.length} ${this.buffer.getChannelData(0)[500]}`]);
  return start.call(this, when);
};

let meter;
const connect = AudioNode.prototype.connect;
AudioNode.prototype.connect = function (target, ...rest) {
  if (target instanceof AudioDestinationNode) {
    connect.call(this, meter ??= new AnalyserNode(this.context, { fftSize: 32768 }));
  }
  return connect.call(this, target, ...rest);
};

// How loud the output is, if no note has been due for eight seconds.
window.peakOfRest = () => {
  if (notes.length == 0 || performance.now() / 1000 < notes.at(-1)[0] + 8) return 0;
  const samples = new Float32Array(meter.fftSize);
  meter.getFloatTimeDomainData(samples);
  return Math.max(...samples.map(Math.abs));
};
"""


def hear(code, seconds, is_hidden, is_solo=False, flags=()):
    """Returns each note's sound and its time from the first. It checks that rests are silent."""
    with open_page(f"#{code}", flags) as tab:
        tab.evaluate(TAP)
        if is_solo:
            tab.evaluate("document.querySelector('.panel [role=switch]').click()")
        tab.evaluate("document.querySelector('button.play').click()")
        end = time.monotonic() + seconds + 3
        time.sleep(3)
        if is_hidden:
            tab.hide()
        while time.monotonic() < end:
            assert tab.evaluate("peakOfRest()") < 1e-6, "A rest isn't silent."
            time.sleep(1)
        notes = tab.evaluate("notes")
    return [(sound, due - notes[0][0]) for due, sound in notes if due - notes[0][0] < seconds]


def check_same(heard, expected, tolerance):
    assert len(heard) == len(expected), f"There were {len(heard)} notes, and not {len(expected)}."
    assert [it[0] for it in heard] == [it[0] for it in expected], "The notes differ."
    error = max(abs(a[1] - b[1]) for a, b in zip(heard, expected))
    assert error <= tolerance, f"A note is {error:.2f} seconds off."
    print(f"{len(heard)} notes, at most {error:.3f} seconds off")
