#!/usr/bin/env node
// Counts the gaps in ten seconds of music, on the real clock. That depends on the machine, so it's
// a measurement and not a test. Run `stet build`, and then `slow/gaps.mjs site/tmp/site`. A
// word after that picks the trials whose names have it.
import { sleep, startBrowser } from "../test/support/chromium.mjs";
import { phone, withHands } from "../test/support/hands.mjs";
import { largestStreet, longestSong } from "../test/support/links.mjs";
import { gaps } from "../test/support/sound.mjs";

const smallWindow = { width: 800, height: 600, deviceScaleFactor: 1, mobile: false };

// All that's dragged is in sight in this one.
const tallWindow = { ...smallWindow, width: 1400, height: 1300 };

// On a phone's screen, the grid scrolls to follow the playhead.
const sharpPhone = { ...phone, deviceScaleFactor: 3 };

const drags = {
  marks: ".lane.paint-4",
  pipes: ".underground",
  tempo: "[aria-label=Tempo]",
  places: ".places",
};

const longest = { fragment: longestSong, tempo: 200 };

const trials = [
  { street: "The largest street", fragment: largestStreet, tempo: 200 },
  { street: "Swoon Street", fragment: "", tempo: 110, slowdown: 4 },
  { street: "Swoon Street", fragment: "", tempo: 200, slowdown: 4 },
  { street: "The largest street", fragment: largestStreet, tempo: 200, slowdown: 4 },
  { street: "The longest song, editing nothing,", ...longest },
  ...["marks", "pipes", "places", "switches"].map(edits => (
    { street: `The longest song, editing ${edits},`, ...longest, edits }
  )),
  { street: "The longest song, on a phone,", ...longest, screen: sharpPhone },
  ...Object.entries(drags).map(([name, dragged]) => (
    { street: `The longest song, dragging ${name},`, ...longest, screen: tallWindow, dragged }
  )),
];

// Drags along an element once a second, with the browser's own mouse events. Those put off the
// page's timers, which made-up ones don't.
async function keepDragging(tab, selector) {
  await sleep(1);
  const box = await tab.run(it => document.querySelector(it).getBoundingClientRect().toJSON(),
    selector);
  const began = Date.now();
  for (let stroke = 0; Date.now() - began < 7000; stroke++) {
    // These are on the three rows of pegs, clear of the pump.
    const y = box.y + box.height * [0.28, 0.56, 0.83][stroke % 3];
    const along = share => ({ x: box.x + box.width * (0.13 + 0.84 * share), y });
    await tab.type(stroke % 2 ? "2" : "1");
    await tab.mouse("Pressed", along(0));
    for (let move = 1; move <= 60; move++) {
      tab.mouse("Moved", along(move / 60));
      await sleep(0.016);
    }
    await tab.mouse("Released", along(1));
  }
}

// This runs in the page. It edits four times a second, and says how the strip kept up.
async function keepEditing(edits) {
  const pause = milliseconds => new Promise(resolve => setTimeout(resolve, milliseconds));
  const lay = way => document.querySelector(".underground")
    .dispatchEvent(new KeyboardEvent("keydown",
      { key: `Arrow${way}`, shiftKey: true, bubbles: true }));
  const edit = {
    marks: turn => bench.click(`No. ${turn % 8 + 1}, step ${turn % 32 + 1}`),
    pipes: turn => turn % 2 ? bench.click("Undo") : lay(turn % 32 < 16 ? "Right" : "Left"),
    places: turn => bench.click(turn % 2 ? "Undo" : "Remove place 2, Chorus"),
    switches: turn => bench.click(`${turn % 3 ? "Mute" : "Solo"} No. ${turn % 8 + 1}`),
  }[edits];

  await pause(1000);
  const began = performance.now();
  let turn = 0, lastEdit;
  while (performance.now() - began < 10_000) {
    await pause(began + 250 * turn - performance.now());
    lastEdit = performance.now();
    await edit(turn++);
  }
  await pause(0);
  await bench.until("the strip", () => !document.querySelector(".song.behind"));
  const behind = (performance.now() - lastEdit) / 1000;
  return [`${turn} edits`, `the strip ${behind.toFixed(2)} s behind the last`];
}

async function listen(tab, { tempo, edits, dragged }) {
  await tab.run(tempo => bench.setTempo(tempo), tempo);
  await sleep(1);
  if (edits) {
    // The edits go on from late in the song until the next round has begun.
    await tab.run(() => bench.click("Pick place 11, Bridge"));
    await sleep(1);
  }

  // Picking a place sounds its step, which isn't part of the music.
  const auditioned = await tab.run(() => bench.queued.length);
  await tab.run(() => bench.click("Play"));
  const remarks = edits ? await tab.run(keepEditing, edits) : [];
  if (!edits) await Promise.all([sleep(10), dragged && keepDragging(tab, dragged)]);

  const queued = await tab.run(from => bench.queued.slice(from), auditioned);
  const silences = gaps(queued).filter(gap => gap.seconds > 0);
  const spare = silences.length > 0 ? 0 : Math.min(...queued.slice(1).map(step => step.ahead));
  return [
    `${queued.length} steps`,
    ...remarks,
    `${spare.toFixed(2)} s to spare`,
    `${silences.length} gaps`,
    ...silences.map(gap => `${gap.seconds.toFixed(2)} s before step ${gap.before + 1}`),
  ].join(", ");
}

const browser = await startBrowser(process.argv[2]);
try {
  for (const trial of trials.filter(it => it.street.includes(process.argv[3] ?? ""))) {
    const { street, fragment, tempo, slowdown = 1, screen = smallWindow } = trial;
    console.log(`${street} at ${tempo} bpm, with ${100 / slowdown}% of the CPU`);
    for (let run = 0; run < 5; run++) {
      const options = { device: "real", slowdown };
      const report = await withHands(browser, fragment, screen, tab => listen(tab, trial), options);
      console.log(`  ${report}`);
    }
  }
} finally {
  await browser.close();
}
