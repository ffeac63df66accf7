#!/usr/bin/env node
// The song keeps time in a hidden tab, whose timers the browser slows to as little as one a minute.
// slow/hidden.mjs tries a tab that's really hidden.
import assert from "node:assert/strict";
import { after, test } from "node:test";
import { installBench } from "./support/bench.mjs";
import { startBrowser } from "./support/chromium.mjs";

const browser = await startBrowser(process.env.SITE);
after(() => browser.close());

const gaps = queued =>
  queued.slice(1).filter((step, at) => step.first !== queued[at].first + queued[at].length);

// `rest` is how long the rest before the note lasts, at least, and `due` is when the note comes.
const trials = [
  { tempo: 132, labels: ["Solo No. 3"], leaveAt: 1.5, rest: 7, due: 7.7 },
  { tempo: 50, labels: ["Remove place 4, Chorus", "Solo No. 1"], leaveAt: 5, rest: 35, due: 76.8 },
];

for (const trial of trials) {
  test(`${trial.labels.join(", ")}: the note after the rest comes at ${trial.due} s`, async () => {
    const { queued, notes } = await browser.visit("", installBench, trial, async trial => {
      for (const label of ["Streets", "Joy Street", ...trial.labels]) await bench.click(label);
      await bench.setTempo(trial.tempo);
      await bench.click("Play");
      await bench.wait(trial.leaveAt);
      bench.hide(60);
      await bench.wait(trial.due + 1 - trial.leaveAt);
      return { queued: bench.queued, notes: bench.notes };
    });
    assert.deepEqual(gaps(queued), []);
    const times = [0, ...notes.map(time => time - queued[0].first / 44_100)];
    const note = times.find((time, at) => time - times[at - 1] > trial.rest);
    assert.equal(note?.toFixed(1), `${trial.due}`);
  });
}
