#!/usr/bin/env node
// The song keeps time in a hidden tab, whose timers the browser slows to as little as one a minute.
// slow/hidden.mjs tries a tab that's really hidden.
import assert from "node:assert/strict";
import { after, test } from "node:test";
import { startBrowser } from "./support/chromium.mjs";
import { turns } from "./support/links.mjs";
import { expectNoteOnTime, titleOf, trials } from "./support/rests.mjs";
import { gaps, sampleRate } from "./support/sound.mjs";

const browser = await startBrowser(process.env.SITE);
after(() => browser.close());

for (const trial of trials) {
  test(titleOf(trial), () =>
    browser.open("", {}, tab => expectNoteOnTime(tab, trial, {
      wait: seconds => tab.run(seconds => bench.wait(seconds), seconds),
      hide: () => tab.run(() => bench.hide(60)),
    })));
}

// Any code that needed a timer to queue a step would stop here, at whatever point the tab was left.
for (const [tempo, moment] of [[50, 0], [67, 0.31], [100, 0.74], [133, 1], [171, 0.1], [200, 2]]) {
  test(`at ${tempo} bpm, a rest is silent and keeps time with no timers at all`, async () => {
    const found = await browser.visit(turns, { tempo, moment }, async options => {
      await bench.setTempo(options.tempo);
      for (const row of ["No. 1", "No. 2", "Hydrant C"]) await bench.click(`Mute ${row}`);
      await bench.click("Play");
      await bench.wait(options.moment);
      bench.hide(Infinity);
      await bench.wait(11 - options.moment);
      return { queued: bench.queued, peak: await bench.peakHeard() };
    });
    const last = found.queued.at(-1), inHand = (last.first + last.length) / sampleRate - 11;
    assert.ok(inHand > 0.3, `it has ${inHand.toFixed(2)} s of sound in hand`);
    assert.deepEqual([gaps(found.queued), found.peak], [[], 0]);
    assert.deepEqual(found.queued.filter(step => step.ahead > 0.5), []);
  });
}
