#!/usr/bin/env node
// Length resizes the section that it was opened for. Only a real browser's list stays open.
import assert from "node:assert/strict";
import { after, test } from "node:test";
import { startBrowser } from "./support/chromium.mjs";
import { desktop, phone, withHands } from "./support/hands.mjs";

const browser = await startBrowser(process.env.SITE);
after(() => browser.close());

// It begins with a Verse and then a Chorus, and each of its six places lasts 7.3 s.
const onJoyStreet = (screen, use) => withHands(browser, "", screen, async tab => {
  await tab.goTo("Joy Street");
  await use(tab);
});

const section = tab => tab.run(() => document.querySelector(".ruler .lane-name").textContent);

// These are the keys for an open list.
const choose = (tab, steps) =>
  tab.type("Home", ...Array([12, 16, 24, 32].indexOf(steps)).fill("ArrowDown"), "Enter");

// The steps of the Verse, the Chorus, the Bridge and the Ending, as the grid draws them.
const lengths = tab => tab.run(async () => {
  const found = [];
  for (const place of ["1, Verse", "2, Chorus", "3, Bridge", "6, Ending"]) {
    await bench.click(`Pick place ${place}`);
    found.push(document.querySelectorAll(".ruler button").length);
  }
  return found;
});

for (const chorus of [32, 16]) {
  test(`a choice made during a Chorus of ${chorus} resizes the Verse that it was opened in`, () =>
    onJoyStreet(desktop, async tab => {
      await tab.press("Pick place 2, Chorus");
      await tab.press("Length");
      await choose(tab, chorus);
      for (const button of ["Rewind", "Play"]) await tab.press(button);
      await tab.wait(6);
      await tab.press("Length");
      assert.equal(await section(tab), "Verse");
      await tab.wait(3);
      assert.equal(await section(tab), "Chorus");
      await choose(tab, 16);
      assert.ok((await tab.shown()).isPlaying);
      assert.deepEqual(await lengths(tab), [16, chorus, 32, 32]);
      await tab.press("Undo");
      assert.deepEqual(await lengths(tab), [32, chorus, 32, 32]);
    }));
}

const listed = tab =>
  tab.run(() => parseInt(document.querySelector("[aria-label=Length]").selectedOptions[0].text));

// The list keeps the focus throughout, so nothing but opening it can say which section is meant.
for (const [name, screen] of Object.entries({ desktop, phone })) {
  test(`on a ${name}, however it's opened and for however long, no other section changes`, () =>
    onJoyStreet(screen, async tab => {
      let seed = screen.width;
      const draw = choices => choices[(seed = seed * 48_271 % 2_147_483_647) % choices.length];
      const right = { Verse: 32, Chorus: 32, Bridge: 32, Ending: 32 };
      await tab.press("Play");
      await tab.press("Length");
      await tab.type("Escape");
      for (let turn = 0; turn < 10; turn++) {
        await tab.wait(draw([0, 4]));
        const meant = await section(tab), key = draw([null, "Enter", "alt+ArrowDown"]);
        await (key ? tab.type(key) : tab.press("Length"));
        await tab.wait(draw([0, 4, 8]));
        assert.equal(await listed(tab), right[meant], `the open list, on turn ${turn}`);
        const steps = draw([null, 12, 16, 24, 32]);
        await (steps ? choose(tab, right[meant] = steps) : tab.type("Escape"));
        assert.equal(await listed(tab), right[await section(tab)], `the list, after turn ${turn}`);
      }
      assert.deepEqual(await lengths(tab), Object.values(right));
    }));
}

test("a list that was opened for one street resizes nothing on the next", () =>
  onJoyStreet(desktop, async tab => {
    await tab.press("Length");

    // This takes no focus from the list, and nor would another tab.
    await tab.goTo("Swoon Street");
    await choose(tab, 12);
    assert.deepEqual([await listed(tab), (await tab.shown()).canUndo], [32, false]);
  }));
