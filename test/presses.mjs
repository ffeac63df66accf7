#!/usr/bin/env node
// A real press lands on whatever is on top, which a made-up click on a control doesn't.
import assert from "node:assert/strict";
import { after, test } from "node:test";
import { startBrowser } from "./support/chromium.mjs";
import { desktop, phone, withHands } from "./support/hands.mjs";
import { turns } from "./support/links.mjs";
import { audible } from "./support/sound.mjs";

const browser = await startBrowser(process.env.SITE);
after(() => browser.close());

for (const [name, screen] of Object.entries({ desktop, phone })) {
  test(`on a ${name}, the playhead's own number sounds its step, with the same water`, () =>
    withHands(browser, turns, screen, async tab => {
      const looks = [];
      for (const step of [1, 2, 2]) {
        await tab.press(`Look at step ${step}`);
        await tab.wait(1);
        looks.push(await tab.shown());
      }
      const peaks = await tab.run(() =>
        Promise.all([0, 1, 2].map(second => bench.peakHeard(second, second + 0.3))));
      assert.deepEqual(peaks.map(peak => peak > audible), [true, true, true]);
      assert.deepEqual(looks.map(it => it.playhead), ["1", "2", "2"]);
      assert.equal(looks[2].readings, looks[1].readings);
    }));
}

// This runs in the page, and names the controls that have something else over their middles.
function coveredControls() {
  const controls = document.querySelectorAll("button, input, select, [tabindex='0']");
  return [...controls].filter(it => it.checkVisibility()).filter(it => {
    it.scrollIntoView({ block: "center", inline: "center" });
    const { x, y, width, height } = it.getBoundingClientRect();
    return !it.disabled && !it.contains(document.elementFromPoint(x + width / 2, y + height / 2));
  }).map(it => it.ariaLabel ?? it.textContent);
}

for (const [name, screen] of Object.entries({ desktop, phone })) {
  test(`on a ${name}, nothing covers any control, wherever the playhead is`, () =>
    withHands(browser, "", screen, async tab => {
      await tab.goTo("Joy Street");
      const covered = [];
      for (const label of ["Rewind", "Look at step 32", "No. 1 C3", "Look at step 9", "Play"]) {
        await tab.run(it => bench.click(it), label);
        await tab.wait(0.5);
        covered.push(...await tab.run(coveredControls));
      }
      assert.deepEqual(covered, []);
    }));
}
