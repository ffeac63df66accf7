#!/usr/bin/env node
// On a phone, what a finger that doesn't scroll does to the grid and the tempo.
import assert from "node:assert/strict";
import { after, test } from "node:test";
import { sleep, startBrowser } from "./support/chromium.mjs";
import { phone, withHands } from "./support/hands.mjs";
import { turns } from "./support/links.mjs";

const browser = await startBrowser(process.env.SITE);
after(() => browser.close());

const inTurns = (use, options) => withHands(browser, turns, phone, use, options);

// The steps that are marked in No. 2's row.
const marked = async tab => (await tab.shown()).marks.match(/(?<=No\. 2, step )\d+/g).join(" ");

// It's by the real clock that a browser takes two taps for a double one.
test("each of several quick taps counts, even on one step, and is one step to undo", () =>
  inTurns(async tab => {
    // `press` would scroll each step to the same spot, and a second tap there is taken for a slip.
    const { x, y } = await tab.find("No. 2, step 1");
    const width = await tab.run(() => document.querySelector(".cell").offsetWidth);
    async function tapQuickly(steps) {
      for (const step of steps) {
        await Promise.all([tab.pressAt({ x: x + (step - 1) * width, y }), sleep(0.2)]);
      }
    }

    await tapQuickly([2, 3, 4, 5]);
    assert.equal(await marked(tab), "2 3 4 5 7 8");
    await tapQuickly([3, 3]);
    assert.equal(await marked(tab), "2 3 4 5 7 8");
    for (const left of ["2 4 5 7 8", "2 3 4 5 7 8", "2 3 4 7 8", "2 3 7 8", "2 7 8", "7 8"]) {
      await tab.press("Undo");
      assert.equal(await marked(tab), left);
    }
    assert.equal((await tab.shown()).canUndo, false);
  }, { device: "real" }));

test("Escape puts back the tempo that a finger is sliding, however it goes on", () =>
  inTurns(async tab => {
    await tab.putDown("Tempo");
    assert.equal((await tab.shown()).tempo, "60 bpm, at 60");
    await tab.slide(30, 0);
    assert.ok(parseInt((await tab.shown()).tempo) > 60);
    await tab.type("Escape");
    await tab.slide(20, 0);
    await tab.lift();
    const { tempo, canUndo } = await tab.shown();
    assert.deepEqual([tempo, canUndo], ["60 bpm, at 60", false]);
  }));
