#!/usr/bin/env node
// Counts the gaps in ten seconds of music, on the real clock. That depends on the machine, so it's
// a measurement and not a test. Run `stet build`, and then `slow/gaps.mjs site/tmp/site`. A
// word after that picks the trials whose names have it.
import { startBrowser } from "../test/support/chromium.mjs";
import { largestStreet, longestSong } from "../test/support/links.mjs";

// Drags along an element once a second while the music plays, with the browser's own mouse events.
// Those put off the page's timers, which made-up ones don't.
const dragging = selector => async inTab => {
  const sleep = milliseconds => new Promise(resolve => setTimeout(resolve, milliseconds));
  const ask = async expression =>
    (await inTab("Runtime.evaluate", { expression, returnByValue: true })).result.value;
  const screen = { width: 1400, height: 1300, deviceScaleFactor: 1, mobile: false };
  await inTab("Emulation.setDeviceMetricsOverride", screen);
  while (!await ask(`!!document.querySelector(".playing")`)) await sleep(100);
  await sleep(1000);

  const box = await ask(`document.querySelector("${selector}").getBoundingClientRect().toJSON()`);
  const began = Date.now();
  for (let stroke = 0; Date.now() - began < 7000; stroke++) {
    const y = box.y + box.height * [0.28, 0.56, 0.83][stroke % 3];
    const mouse = (type, share) => inTab("Input.dispatchMouseEvent", {
      type, x: box.x + box.width * (0.13 + 0.84 * share), y, button: "left", clickCount: 1,
    });
    await inTab("Input.dispatchKeyEvent", { type: "keyDown", key: stroke % 2 ? "2" : "1" });
    await mouse("mousePressed", 0);
    for (let move = 1; move <= 60; move++) {
      mouse("mouseMoved", move / 60);
      await sleep(16);
    }
    await mouse("mouseReleased", 1);
  }
};

// On a phone's screen, the grid scrolls to follow the playhead.
const onPhone = inTab => inTab("Emulation.setDeviceMetricsOverride",
  { width: 390, height: 800, deviceScaleFactor: 3, mobile: true });

const drags = {
  marks: ".lane.paint-4",
  pipes: ".underground",
  tempo: "[aria-label=Tempo]",
  places: ".places",
};

const trials = [
  { street: "The largest street", fragment: largestStreet, tempo: 200, slowdown: 1 },
  { street: "Swoon Street", fragment: "", tempo: 110, slowdown: 4 },
  { street: "Swoon Street", fragment: "", tempo: 200, slowdown: 4 },
  { street: "The largest street", fragment: largestStreet, tempo: 200, slowdown: 4 },
  ...["nothing", "marks", "pipes", "places", "switches"].map(edits => (
    { street: `The longest song, editing ${edits},`, fragment: longestSong, tempo: 200, edits }
  )),
  { street: "The longest song, on a phone,", fragment: longestSong, tempo: 200, hand: onPhone },
  ...Object.entries(drags).map(([name, selector]) => ({
    street: `The longest song, dragging ${name},`,
    fragment: longestSong,
    tempo: 200,
    hand: dragging(selector),
  })),
];

async function listen({ tempo, edits }) {
  const start = AudioBufferSourceNode.prototype.start;
  const gaps = [];
  let end, steps = 0, leastQueued = Infinity;
  AudioBufferSourceNode.prototype.start = function (wanted) {
    const now = this.context.currentTime, when = Math.max(wanted, now);
    if (steps++ > 0) {
      if (when - end > 0.0001) gaps.push(`${(when - end).toFixed(2)} s before step ${steps}`);
      leastQueued = Math.min(leastQueued, Math.max(0, end - now));
    }
    end = when + this.buffer.duration;
    start.call(this, wanted);
  };

  const sleep = milliseconds => new Promise(resolve => setTimeout(resolve, milliseconds));
  const lay = way => document.querySelector(".underground")
    .dispatchEvent(new KeyboardEvent("keydown",
      { key: `Arrow${way}`, shiftKey: true, bubbles: true }));
  const edit = {
    marks: turn => bench.click(`No. ${turn % 8 + 1}, step ${turn % 32 + 1}`),
    pipes: turn => turn % 2 ? bench.click("Undo") : lay(turn % 32 < 16 ? "Right" : "Left"),
    places: turn => bench.click(turn % 2 ? "Undo" : "Remove place 2, Chorus"),
    switches: turn => bench.click(`${turn % 3 ? "Mute" : "Solo"} No. ${turn % 8 + 1}`),
  }[edits];

  await bench.setTempo(tempo);
  await sleep(1000);
  const notes = [];
  if (edit) {
    // It edits four times a second, from late in the song until the next round has begun.
    await bench.click("Pick place 11, Bridge");

    // Picking a place sounds its step, which isn't part of the music.
    await sleep(1000);
    steps = 0;
    leastQueued = Infinity;
    await bench.click("Play");
    await sleep(1000);
    const began = performance.now();
    let turn = 0, lastEdit;
    while (performance.now() - began < 10_000) {
      await sleep(began + 250 * turn - performance.now());
      lastEdit = performance.now();
      await edit(turn++);
    }
    await sleep(0);
    await bench.until("the strip", () => !document.querySelector(".song.behind"));
    const behind = (performance.now() - lastEdit) / 1000;
    notes.push(`${turn} edits`, `the strip ${behind.toFixed(2)} s behind the last`);
  } else {
    await bench.click("Play");
    await sleep(10_000);
  }
  const spare = `${leastQueued.toFixed(2)} s to spare`;
  return [`${steps} steps`, ...notes, spare, `${gaps.length} gaps`, ...gaps].join(", ");
}

const browser = await startBrowser(process.argv[2]);
try {
  for (const trial of trials.filter(it => it.street.includes(process.argv[3] ?? ""))) {
    const share = 100 / (trial.slowdown ?? 1);
    console.log(`${trial.street} at ${trial.tempo} bpm, with ${share}% of the CPU`);
    for (let run = 0; run < 5; run++) {
      const options = { ...trial, device: "real" };
      console.log(`  ${await browser.visit(trial.fragment, options, listen)}`);
    }
  }
} finally {
  await browser.close();
}
