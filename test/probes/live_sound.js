// live_sound.py puts this in the page. It taps the page's sound, presses Play, and reports.
let context, meter;
let longestLead = 0;

const connect = AudioNode.prototype.connect;
AudioNode.prototype.connect = function (target, ...rest) {
  if (target instanceof AudioDestinationNode) {
    context = this.context;
    meter ??= new AnalyserNode(context, { fftSize: 32768 });
    connect.call(this, meter);
  }
  return connect.call(this, target, ...rest);
};

let notes = 0;
const start = AudioBufferSourceNode.prototype.start;
AudioBufferSourceNode.prototype.start = function (when = 0, ...rest) {
  notes += 1;
  longestLead = Math.max(longestLead, when - this.context.currentTime);
  return start.call(this, when, ...rest);
};

function isLoud() {
  const samples = new Float32Array(meter.fftSize);
  meter.getFloatTimeDomainData(samples);
  return samples.some((sample) => Math.abs(sample) > 0.1);
}

async function becomesTrue(condition) {
  const deadline = performance.now() + 30_000;
  while (!condition() && performance.now() < deadline) {
    await new Promise((resolve) => setTimeout(resolve, 50));
  }
  return Boolean(condition());
}

const playButton = () => document.querySelector("button.play");

function playAndListen() {
  notes = 0;
  playButton().click();
  return becomesTrue(() => notes >= 20 && context?.state === "running" && isLoud());
}

async function run() {
  await becomesTrue(playButton);
  const isHeard = await playAndListen();

  // A phone does this for a call.
  playButton().click();
  await context?.suspend();
  const isHeardAfterCall = await playAndListen();

  const body = JSON.stringify({ isHeard, isHeardAfterCall, longestLead });
  await fetch("/report", { method: "POST", body });
}

addEventListener("load", run);
