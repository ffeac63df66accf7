#!/usr/bin/env node
// Plays whole songs in the built page, whose strip is solved in a real worker.
import assert from "node:assert/strict";
import { after, test } from "node:test";
import { startBrowser } from "./support/chromium.mjs";
import { longestSong } from "./support/links.mjs";
import {
  expectHeardAsRecorded, expectSteadySteps, recordingSamples, stepSeconds,
} from "./support/sound.mjs";

const browser = await startBrowser(process.env.SITE);
after(() => browser.close());

test("a song with a strike is heard just as it's recorded", () =>
  browser.open("", {}, async tab => {
    const heardFrom = await tab.run(async seconds => {
      await bench.setTempo(200);
      const labels = ["Add a place", "Chorus", "Add a place", "Verse", "Pick place 2, Chorus"];
      labels.push("No. 2, step 1", "No. 2, step 2", "No. 1, step 16", "Strike", "No. 2, step 2");
      for (const label of [...labels, "Rewind"]) await bench.click(label);

      // Each of those edits sounded its step, and has to die away first.
      await bench.wait(2);
      const auditioned = bench.queued.length;
      await bench.click("Play");
      await bench.wait(seconds);
      return bench.queued[auditioned].begins;
    }, 60 * stepSeconds(200));
    const { samplesRecorded } = await expectHeardAsRecorded(tab, { heardFrom });
    assert.equal(samplesRecorded, recordingSamples(32 + 16 + 32, 200));
  }));

test("the longest song's strip says that it's behind an edit, until it isn't", async () => {
  const found = await browser.visit(longestSong, {}, async () => {
    const isBehind = () => document.querySelector(".song").textContent.includes("Catching up");
    const last = () => [...document.querySelectorAll(".figures")].at(-1).textContent;
    await bench.click("Rewind");
    await bench.until("the strip", () => !isBehind());
    const before = last();
    const tank = document.querySelector("[aria-label='Rooftop tank']");
    let wasBehind = false;
    new MutationObserver(() => wasBehind ||= isBehind())
      .observe(document.body, { subtree: true, childList: true, attributes: true });
    tank.value = 0;
    tank.dispatchEvent(new Event("change", { bubbles: true }));
    await bench.until("the notice", () => wasBehind);
    await bench.until("the strip", () => !isBehind());
    return { before, after: last(), samplesRecorded: (await bench.recorded()).length / 2 };
  });
  assert.match(found.before, /^0\.0 L 256 starved, 0 dry$/);
  assert.equal(found.after, "no tank 256 starved, 0 dry");
  assert.equal(found.samplesRecorded, recordingSamples(12 * 32, 200));
});

test("edits keep the music going while a busy browser puts off its timers", async () => {
  const { queued, playhead } = await browser.visit(longestSong, {}, async () => {
    await bench.click("Play");
    await bench.wait(1);
    for (let step = 1; step <= 20; step++) {
      bench.stall(0.2);
      await bench.click(`No. 1, step ${step}`);
    }
    return { queued: bench.queued, playhead: bench.playhead() };
  });

  // Five seconds is the second step of the second place.
  assert.equal(playhead, "2");
  expectSteadySteps(queued, 37, 200);
});
