// long_recording.py puts this in the page. It opens a song by its link, records it, and reports.
const framesPerBar = 16 * 4410;

const pause = () => new Promise((resolve) => setTimeout(resolve, 50));
const button = (text) =>
  [...document.querySelectorAll("button, [role=menuitem]")].find((it) => it.textContent.trim() === text);

let download;
const createObjectURL = URL.createObjectURL;
URL.createObjectURL = (file) => createObjectURL((download = file));
HTMLAnchorElement.prototype.click = () => {};

async function until(find) {
  while (!find()) await pause();
  return find();
}

async function record(code, sections, bars) {
  location.hash = code;
  await until(() => document.querySelectorAll("#sections button").length === sections);
  button("Share").click();
  const item = await until(() => button("Download the song as WAV"));

  download = undefined;
  const percents = new Set();
  const start = performance.now();
  item.click();
  while (!download) {
    const progress = document.querySelector("progress");
    if (progress) percents.add(progress.value);
    await pause();
  }

  const seconds = (performance.now() - start) / 1000;
  const samples = new Int16Array(await download.arrayBuffer(), 44);
  let silentBars = 0;
  for (let bar = 0; bar < sections * bars; bar += 1) {
    const lateInBar = samples.subarray((2 * bar + 1) * framesPerBar, (2 * bar + 2) * framesPerBar);
    if (!lateInBar.some((sample) => Math.abs(sample) > 8000)) silentBars += 1;
  }

  const showsProgressAfter = document.querySelector("progress") !== null;
  return { frames: samples.length / 2, seconds, silentBars, percents: [...percents], showsProgressAfter };
}
