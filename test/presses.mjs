#!/usr/bin/env node
// A real press lands on whatever is on top, which a made-up click on a control doesn't.
import assert from "node:assert/strict";
import { after, test } from "node:test";
import { startBrowser } from "./support/chromium.mjs";
import { desktop, phone, turns, withHands } from "./support/hands.mjs";

const browser = await startBrowser(process.env.SITE);
after(() => browser.close());

for (const [name, screen] of Object.entries({ desktop, phone })) {
  test(`on a ${name}, the playhead's own number sounds its step, with the same water`, () =>
    withHands(browser, turns, screen, async tab => {
      const looks = [];
      for (const step of [1, 2, 2]) {
        await tab.press(`Look at step ${step}`);
        await tab.wait(1);
        looks.push(await tab.shown());
      }
      const peaks = await tab.run(async () => {
        const heard = await bench.heard();
        return [0, 1, 2].map(at => bench.peak(heard.subarray(at * 88_200, (at + 0.3) * 88_200)));
      });
      assert.deepEqual(peaks.map(peak => peak > 2000), [true, true, true]);
      assert.deepEqual(looks.map(it => it.playhead), ["1", "2", "2"]);
      assert.equal(looks[2].readings, looks[1].readings);
    }));
}
