#!/usr/bin/env node
// Listens to the built page through Chromium's Web Audio, as its rows are muted and soloed.
import assert from "node:assert/strict";
import { after, test } from "node:test";
import { startBrowser } from "./support/chromium.mjs";
import { heldNote, longestSong, turns } from "./support/links.mjs";
import { audible, expectHeardAsRecorded, expectSteadySteps } from "./support/sound.mjs";

const browser = await startBrowser(process.env.SITE);
after(() => browser.close());

test("a muted row makes no sound at all, and comes back with no gap", async () => {
  const { peaks, queued } = await browser.visit(turns, {}, async () => {
    await bench.click("Mute No. 1");
    await bench.click("Play");
    await bench.wait(4.7);
    await bench.click("Mute No. 1");
    await bench.wait(4);
    const { queued } = bench, spans = [[0, 6], [6, 8], [12, 14], [16, 17]];
    const peak = ([from, to]) => bench.peakHeard(queued[from].begins, queued[to].begins);
    return { peaks: await Promise.all(spans.map(peak)), queued };
  });
  assert.equal(peaks[0], 0);
  assert.ok(peaks.slice(1).every(peak => peak > audible), `the peaks are ${peaks}`);
  expectSteadySteps(queued, 19, 60);
});

test("a note that's cut off dies away just as if its marks had ended there", () =>
  browser.open(heldNote, {}, async tab => {
    const later = await tab.run(async () => {
      await bench.click("Play");

      // The third step begins at 1.04 s, which is 0.5 s after the switch.
      await bench.wait(0.54);
      await bench.click("Mute No. 1");
      await bench.wait(4);
      const peak = await bench.peakHeard(bench.queued[0].begins + 3);

      // These shorten the note in the recording, and are too late to be heard.
      for (const step of [3, 4]) await bench.click(`No. 1, step ${step}`);
      return peak;
    });
    assert.equal(later, 0);
    await expectHeardAsRecorded(tab);
  }));

test("switches keep the longest song going while a busy browser puts off its timers", async () => {
  const queued = await browser.visit(longestSong, {}, async () => {
    await bench.click("Play");
    await bench.wait(1);
    for (let turn = 0; turn < 20; turn++) {
      bench.stall(0.2);
      await bench.click(`${turn % 3 ? "Mute" : "Solo"} No. ${turn % 8 + 1}`);
    }
    return bench.queued;
  });
  expectSteadySteps(queued, 37, 200);
});
