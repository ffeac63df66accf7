#!/usr/bin/env node
// Counts the gaps in ten seconds of music, on the real clock. That depends on the machine, so it's
// a measurement and not a test. Run `stet build`, and then `slow/gaps.mjs site/tmp/site`.
import { installBench } from "../test/support/bench.mjs";
import { startBrowser } from "../test/support/chromium.mjs";

// All 87 pipes, a tank, and all 17 taps open on each of 32 steps, at 200 bpm.
function largestStreet() {
  const pipes = [], outlets = [];
  for (let from = 0; from < 54; from++) {
    if (from < 51) pipes.push(4 * from + 1);
    if (from % 3 < 2) pipes.push(4 * from + 3);
  }
  for (let site = 1; site <= 17; site++) {
    outlets.push(site, ...(site % 2 ? [2, 0] : [1, 58 + site]), 255, 255, 255, 255);
  }
  return `tune=${Buffer.from([1, 200, 3, 8, 87, 17, ...pipes, ...outlets]).toString("base64url")}`;
}

const trials = [
  { street: "The largest street", fragment: largestStreet(), tempo: 200, slowdown: 1 },
  { street: "Swoon Street", fragment: "", tempo: 110, slowdown: 4 },
  { street: "Swoon Street", fragment: "", tempo: 200, slowdown: 4 },
  { street: "The largest street", fragment: largestStreet(), tempo: 200, slowdown: 4 },
];

async function listen({ tempo }) {
  const start = AudioBufferSourceNode.prototype.start;
  const gaps = [];
  let end, steps = 0, leastQueued = Infinity;
  AudioBufferSourceNode.prototype.start = function (wanted) {
    const now = this.context.currentTime, when = Math.max(wanted, now);
    if (steps++ > 0) {
      if (when - end > 0.0001) gaps.push(`${(when - end).toFixed(2)} s before step ${steps}`);
      leastQueued = Math.min(leastQueued, Math.max(0, end - now));
    }
    end = when + this.buffer.duration;
    start.call(this, wanted);
  };

  await bench.setTempo(tempo);
  await new Promise(resolve => setTimeout(resolve, 1000));
  await bench.click("Play");
  await new Promise(resolve => setTimeout(resolve, 10_000));
  const spare = `${leastQueued.toFixed(2)} s to spare`;
  return [`${steps} steps`, spare, `${gaps.length} gaps`, ...gaps].join(", ");
}

const browser = await startBrowser(process.argv[2]);
try {
  for (const trial of trials) {
    console.log(`${trial.street} at ${trial.tempo} bpm, with ${100 / trial.slowdown}% of the CPU`);
    for (let run = 0; run < 5; run++) {
      const options = { ...trial, device: "real" };
      console.log(`  ${await browser.visit(trial.fragment, installBench, options, listen)}`);
    }
  }
} finally {
  await browser.close();
}
