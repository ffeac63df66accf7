#!/usr/bin/env node
// Length resizes the section that it was opened for. Only a real browser's list stays open.
import assert from "node:assert/strict";
import { after, test } from "node:test";
import { startBrowser } from "./support/chromium.mjs";
import { desktop, withHands } from "./support/hands.mjs";

const browser = await startBrowser(process.env.SITE);
after(() => browser.close());

// Its places are a Verse, a Chorus, two Bridges, a Chorus and an Ending, each of 7.7 s.
const onJoyStreet = (screen, use) => withHands(browser, "", screen, async tab => {
  await tab.goTo("Joy Street");
  await use(tab);
});

const section = tab => tab.run(() => document.querySelector(".ruler .lane-name").textContent);

// These are the keys for an open list.
const choose = (tab, steps) =>
  tab.type("Home", ...Array([12, 16, 24, 32].indexOf(steps)).fill("ArrowDown"), "Enter");

// The steps of the Verse, the Chorus, the Bridge and the Ending, as the grid draws them.
const lengths = tab => tab.run(async () => {
  const found = [];
  for (const place of ["1, Verse", "2, Chorus", "3, Bridge", "6, Ending"]) {
    await bench.click(`Pick place ${place}`);
    found.push(document.querySelectorAll(".ruler button").length);
  }
  return found;
});

for (const chorus of [32, 16]) {
  test(`a choice made during a Chorus of ${chorus} resizes the Verse that it was opened in`, () =>
    onJoyStreet(desktop, async tab => {
      await tab.press("Pick place 2, Chorus");
      await tab.press("Length");
      await choose(tab, chorus);
      for (const button of ["Rewind", "Play"]) await tab.press(button);
      await tab.wait(6);
      await tab.press("Length");
      assert.equal(await section(tab), "Verse");
      await tab.wait(3);
      assert.equal(await section(tab), "Chorus");
      await choose(tab, 16);
      assert.ok((await tab.shown()).isPlaying);
      assert.deepEqual(await lengths(tab), [16, chorus, 32, 32]);
      await tab.press("Undo");
      assert.deepEqual(await lengths(tab), [32, chorus, 32, 32]);
    }));
}
