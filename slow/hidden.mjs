#!/usr/bin/env node
// Plays Joy Street in a tab that's really hidden, on the real clock. Run `stet build`, and then
// `slow/hidden.mjs site/tmp/site`. It takes two minutes.
import assert from "node:assert/strict";
import { after, test } from "node:test";
import { startBrowser } from "../test/support/chromium.mjs";

// A muted Chromium takes every tab for a silent one.
const browser = await startBrowser(process.argv[2], { isMuted: false });
after(() => browser.close());

const sleep = seconds => new Promise(resolve => setTimeout(resolve, seconds * 1000));

// This runs in the page, and notes when each step begins and ends, and whether it's silent.
async function play(tempo, labels) {
  for (const label of ["Streets", "Joy Street", ...labels]) await bench.click(label);
  await bench.setTempo(tempo);
  const start = AudioBufferSourceNode.prototype.start;
  window.steps = [];
  AudioBufferSourceNode.prototype.start = function (wanted) {
    const begins = Math.max(wanted, this.context.currentTime);
    const isNote = bench.peak(this.buffer.getChannelData(0)) > 0.1;
    steps.push({ begins, ends: begins + this.buffer.duration, isNote });
    start.call(this, wanted);
  };
  await bench.click("Play");
}

// `rest` is how long the rest before the note lasts, at least, and `due` is when the note comes.
const trials = [
  { tempo: 132, labels: ["Solo No. 3"], leaveAt: 1.5, rest: 7, due: 7.7 },
  { tempo: 50, labels: ["Remove place 4, Chorus", "Solo No. 1"], leaveAt: 5, rest: 35, due: 76.8 },
];

for (const { tempo, labels, leaveAt, rest, due } of trials) {
  test(`${labels.join(", ")}: the note after the rest comes at ${due} s`, () =>
    browser.open("", { device: "real" }, async tab => {
      await tab.run(play, tempo, labels);
      await sleep(leaveAt);
      await tab.leave();
      await sleep(due + 1 - leaveAt);
      const [isHidden, steps] = await tab.run(() => [document.hidden, steps]);
      assert.ok(isHidden);
      const gaps = steps.slice(1).filter((step, at) => step.begins - steps[at].ends > 0.0001);
      assert.equal(gaps.length, 0, `${gaps.length} gaps in ${steps.length} steps`);
      const times = [0, ...steps.filter(it => it.isNote).map(it => it.begins - steps[0].begins)];
      assert.equal(times.find((time, at) => time - times[at - 1] > rest)?.toFixed(1), `${due}`);
    }));
}
