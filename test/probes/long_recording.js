// long_recording.py puts this in the page. It opens songs by their links, records them, and reports.
const morningCommute = "073134012f7147c157c109c98949a5e525d8a5357608410";
const framesPerBar = 16 * 4410;

const pause = () => new Promise((resolve) => setTimeout(resolve, 50));
const button = (text) =>
  [...document.querySelectorAll("button, [role=menuitem]")].find((it) => it.textContent.trim() === text);

let download;
const createObjectURL = URL.createObjectURL;
URL.createObjectURL = (file) => createObjectURL((download = file));
HTMLAnchorElement.prototype.click = () => {};

async function until(find) {
  while (!find()) await pause();
  return find();
}

async function record(sections, bars) {
  location.hash = `g2-961491${sections}` + ((bars - 1).toString(16) + morningCommute).repeat(sections);
  await until(() => document.querySelectorAll("#sections button").length === sections);
  button("Share").click();
  const item = await until(() => button("Download the song as WAV"));

  download = undefined;
  const percents = new Set();
  const start = performance.now();
  item.click();
  while (!download) {
    const progress = document.querySelector("progress");
    if (progress) percents.add(progress.value);
    await pause();
  }

  const seconds = (performance.now() - start) / 1000;
  const samples = new Int16Array(await download.arrayBuffer(), 44);
  let silentBars = 0;
  for (let bar = 0; bar < sections * bars; bar += 1) {
    const lateInBar = samples.subarray((2 * bar + 1) * framesPerBar, (2 * bar + 2) * framesPerBar);
    if (!lateInBar.some((sample) => Math.abs(sample) > 8000)) silentBars += 1;
  }

  const showsProgressAfter = document.querySelector("progress") !== null;
  return { frames: samples.length / 2, seconds, silentBars, percents: [...percents], showsProgressAfter };
}

async function run() {
  await until(() => button("Share"));
  const song = await record(8, 16);

  // Some browsers don't have this.
  delete OfflineAudioContext.prototype.suspend;
  const withoutSuspend = await record(2, 1);
  await fetch("/report", { method: "POST", body: JSON.stringify({ song, withoutSuspend }) });
}

addEventListener("load", run);
