#!/usr/bin/env node
// Listens to the built page through Chromium's Web Audio, as its rows are muted and soloed.
import assert from "node:assert/strict";
import { after, test } from "node:test";
import { installBench } from "./support/bench.mjs";
import { startBrowser } from "./support/chromium.mjs";
import { longestSong } from "./support/largest.mjs";

// No. 1 plays steps 1 and 2, No. 2 plays 7 and 8, and Hydrant C opens on 13 and 14, at 60 bpm.
const turns = "tune=ATwBAAUDAAwYJDACAEgDAAAABABMwAAAAAUBAAAwAAA";

// No. 1 holds steps 1 to 4, at 60 bpm.
const heldNote = "tune=ATwBAAIBAAwCAEgPAAAA";

const browser = await startBrowser(process.env.SITE);
after(() => browser.close());

test("a muted row makes no sound at all, and comes back with no gap", async () => {
  const { peaks, starts } = await browser.visit(turns, installBench, {}, async () => {
    await bench.click("Mute No. 1");
    await bench.click("Play");
    await bench.wait(4.7);
    await bench.click("Mute No. 1");
    await bench.wait(4);
    const heard = await bench.heard(), starts = bench.queued.map(step => step.first);
    const peak = (from, to) => bench.peak(heard.subarray(2 * starts[from], 2 * starts[to]));
    return { peaks: [peak(0, 6), peak(6, 8), peak(12, 14), peak(16, 17)], starts };
  });
  assert.equal(peaks[0], 0);
  assert.ok(peaks.slice(1).every(peak => peak > 2000), `the peaks are ${peaks}`);
  assert.deepEqual(starts, Array.from({ length: 19 }, (_, at) => starts[0] + at * 22_050));
});

test("a note that's cut off dies away just as if its marks had ended there", async () => {
  const found = await browser.visit(heldNote, installBench, {}, async () => {
    await bench.click("Play");

    // The third step begins at 1.04 s, which is 0.5 s after the switch.
    await bench.wait(0.54);
    await bench.click("Mute No. 1");
    await bench.wait(4);
    const heard = (await bench.heard()).subarray(2 * bench.queued[0].first);
    for (const step of [3, 4]) await bench.click(`No. 1, step ${step}`);
    const difference = bench.largestDifference(heard, await bench.recorded());
    return { difference, peak: bench.peak(heard), later: bench.peak(heard.subarray(3 * 88_200)) };
  });
  assert.ok(found.peak > 2000 && found.difference <= 1 && found.later === 0, JSON.stringify(found));
});

test("switches keep the longest song going while a busy browser puts off its timers", async () => {
  const queued = await browser.visit(longestSong, installBench, {}, async () => {
    await bench.click("Play");
    await bench.wait(1);
    for (let turn = 0; turn < 20; turn++) {
      bench.stall(0.2);
      await bench.click(`${turn % 3 ? "Mute" : "Solo"} No. ${turn % 8 + 1}`);
    }
    return bench.queued;
  });
  const starts = queued.map(step => step.first - queued[0].first);
  assert.deepEqual(starts, Array.from({ length: 37 }, (_, at) => at * 6615));
});
