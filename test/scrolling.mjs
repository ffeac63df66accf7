#!/usr/bin/env node
// On a phone, a touch that turns into a scroll only scrolls.
import assert from "node:assert/strict";
import { after, test } from "node:test";
import { startBrowser } from "./support/chromium.mjs";
import { phone, turns, withHands } from "./support/hands.mjs";

const browser = await startBrowser(process.env.SITE);
after(() => browser.close());

const onPhone = (fragment, use) => withHands(browser, fragment, phone, use);

const scrolled = tab => tab.run(() => {
  const boxes = document.querySelectorAll("html, .scroller, .grid-scroller");
  return [...boxes].map(it => `${it.scrollLeft} ${it.scrollTop}`).join();
});

async function swipe(tab, target, rest, across, down) {
  await tab.putDown(target);
  await tab.wait(rest);
  const before = await scrolled(tab);
  await tab.slide(across, down);
  await tab.lift();
  assert.notEqual(await scrolled(tab), before, `nothing scrolled from ${target}`);
}

async function expectHeardAsRecorded(tab) {
  const found = await tab.run(async () => {
    const heard = (await bench.heard()).subarray(2 * bench.queued[0].first);
    const difference = bench.largestDifference(heard, await bench.recorded());
    return { peak: bench.peak(heard), difference };
  });
  assert.ok(found.peak > 2000 && found.difference <= 1, JSON.stringify(found));
}

for (const rest of [0.1, 0.4]) {
  test(`a swipe after a rest of ${rest} s adds no note, and silences none`, () =>
    onPhone(turns, async tab => {
      const { marks } = await tab.shown();
      await tab.press("Play");

      // Step 4 begins at 1.54 s, and the next round's step 6 at 10.54 s.
      await tab.wait(1.54);
      await swipe(tab, "No. 2, step 5", rest, -60, 0);
      await tab.wait(9 - rest);
      await swipe(tab, "No. 2, step 7", rest, -60, 0);
      await tab.wait(1.2 - rest);
      const now = await tab.shown();
      assert.deepEqual([now.marks, now.canUndo], [marks, false]);
      await expectHeardAsRecorded(tab);
    }));
}

test("a swipe while paused leaves the playhead and its water, and Play goes on from there", () =>
  onPhone("", async tab => {
    await tab.goTo("The Last Drop");
    await tab.press("Play");
    await tab.wait(0.04 + 21.5 * 30 / parseInt((await tab.shown()).tempo));
    await tab.press("Pause");
    const paused = await tab.shown();
    assert.equal(paused.playhead, "22");
    assert.match(paused.readings, /The tank holds 44\.9 L/);
    for (const [across, down] of [[0, -60], [-60, 0]]) {
      await swipe(tab, "No. 3, step 3", 0.1, across, down);
      assert.deepEqual(await tab.shown(), paused);
    }
    await tab.press("Play");
    await tab.wait(0.1);
    const resumed = await tab.shown();
    assert.deepEqual([resumed.playhead, resumed.readings], ["22", paused.readings]);
  }));

test("a tap marks a step, goes to it and sounds it, and is one step to undo", () =>
  onPhone(turns, async tab => {
    const before = await tab.shown();
    await tab.press("No. 2, step 5");
    await tab.wait(0.3);
    const tapped = await tab.shown();
    assert.ok(tapped.marks.includes("No. 2, step 5") && tapped.playhead === "5");
    assert.ok(await tab.run(async () => bench.peak(await bench.heard())) > 2000);
    await tab.press("Undo");
    const undone = await tab.shown();
    assert.deepEqual([undone.marks, undone.canUndo], [before.marks, false]);
  }));
