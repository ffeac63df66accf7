#!/usr/bin/env node
// On a phone, a touch that turns into a scroll only scrolls.
import assert from "node:assert/strict";
import { after, test } from "node:test";
import { isDeepStrictEqual } from "node:util";
import { startBrowser } from "./support/chromium.mjs";
import { desktop, phone, withHands } from "./support/hands.mjs";
import { turns } from "./support/links.mjs";
import { audible, expectHeardAsRecorded } from "./support/sound.mjs";

const browser = await startBrowser(process.env.SITE);
after(() => browser.close());

const onPhone = (fragment, use) => withHands(browser, fragment, phone, use);

const scrolled = tab => tab.run(() => {
  const boxes = document.querySelectorAll("html, .scroller, .grid-scroller");
  return [...boxes].map(it => `${it.scrollLeft} ${it.scrollTop}`).join();
});

async function swipe(tab, target, rest, across, down) {
  await tab.putDown(target);
  await tab.wait(rest);
  const before = await scrolled(tab);
  await tab.slide(across, down);
  await tab.lift();
  assert.notEqual(await scrolled(tab), before, `nothing scrolled from ${target}`);
}

for (const rest of [0.1, 0.4]) {
  test(`a swipe after a rest of ${rest} s adds no note, and silences none`, () =>
    onPhone(turns, async tab => {
      const { marks } = await tab.shown();
      await tab.press("Play");

      // Step 4 begins at 1.54 s, and the next round's step 6 at 10.54 s.
      await tab.wait(1.54);
      await swipe(tab, "No. 2, step 5", rest, -60, 0);
      await tab.wait(9 - rest);
      await swipe(tab, "No. 2, step 7", rest, -60, 0);
      await tab.wait(1.2 - rest);
      const now = await tab.shown();
      assert.deepEqual([now.marks, now.canUndo], [marks, false]);
      await expectHeardAsRecorded(tab);
    }));
}

test("a swipe while paused leaves the playhead and its water, and Play goes on from there", () =>
  onPhone("", async tab => {
    await tab.goTo("The Last Drop");
    await tab.press("Play");
    await tab.wait(0.04 + 21.5 * 30 / parseInt((await tab.shown()).tempo));
    await tab.press("Pause");
    const paused = await tab.shown();
    assert.equal(paused.playhead, "22");
    assert.match(paused.readings, /The tank holds 44\.9 L/);
    for (const [across, down] of [[0, -60], [-60, 0]]) {
      await swipe(tab, "No. 3, step 3", 0.1, across, down);
      assert.deepEqual(await tab.shown(), paused);
    }
    await tab.press("Play");
    await tab.wait(0.1);
    const resumed = await tab.shown();
    assert.deepEqual([resumed.playhead, resumed.readings], ["22", paused.readings]);
  }));

test("a tap marks a step, goes to it and sounds it, and is one step to undo", () =>
  onPhone(turns, async tab => {
    const before = await tab.shown();
    await tab.press("No. 2, step 5");
    await tab.wait(0.3);
    const tapped = await tab.shown();
    assert.ok(tapped.marks.includes("No. 2, step 5") && tapped.playhead === "5");
    assert.ok(await tab.run(() => bench.peakHeard()) > audible);
    await tab.press("Undo");
    const undone = await tab.shown();
    assert.deepEqual([undone.marks, undone.canUndo], [before.marks, false]);
  }));

test("whatever a finger lands on, it changes nothing before it scrolls, or afterward", () =>
  onPhone("", async tab => {
    await tab.goTo("Joy Street");
    await tab.press("Adjust No. 1");
    await tab.press("Look at step 9");
    await tab.run(() => bench.until("the strip", () => !document.querySelector(".song.behind")));
    const before = await tab.shown(), changed = [], unscrolled = [];
    for (const { name, target } of await tab.controls()) {
      if (await tab.run(it => getComputedStyle(document.querySelector(it)).touchAction, target)
        === "none") {
        unscrolled.push(name.split(/[ .]/, 2).join(" "));
        continue;
      }

      const last = await tab.shown();
      await tab.putDown(target);
      await tab.wait(2);
      const resting = await tab.shown(), top = await tab.run(() => scrollY);
      await tab.slide(0, top > 0 ? 60 : -60);
      await tab.lift();
      assert.notEqual(await tab.run(() => scrollY), top, `nothing scrolled from ${name}`);
      if (!isDeepStrictEqual([resting, await tab.shown()], [last, last])) changed.push(name);
    }
    assert.deepEqual(changed, []);
    assert.deepEqual(await tab.shown(), before);

    // A finger on these is always a drag.
    assert.deepEqual(unscrolled, ["The mains", "Move place"]);
  }));

test("two fingers that scroll together change nothing", () =>
  onPhone(turns, async tab => {
    const before = await tab.shown();
    await tab.putDown("No. 2, step 2");
    await tab.putDown("No. 2, step 4");
    await tab.slide(-60, 0);
    await tab.lift();
    assert.deepEqual(await tab.shown(), before);
  }));

test("a finger that stops the grid from coasting changes nothing", () =>
  onPhone("", async tab => {
    const before = await tab.shown(), { y } = await tab.find("No. 2, step 1");

    // These carry their own times, so that a slow machine's flick is as quick as any.
    const began = Date.now() / 1000;
    const touch = (type, x, after) => tab.send("Input.dispatchTouchEvent",
      { type, touchPoints: x ? [{ x, y }] : [], timestamp: began + after });
    await touch("touchStart", 360, 0);
    for (let move = 1; move <= 5; move++) await touch("touchMove", 360 - 20 * move, 0.016 * move);
    await Promise.all([touch("touchEnd", null, 0.085), touch("touchStart", 300, 0.15)]);
    await touch("touchEnd", null, 0.2);
    await tab.wait(1);
    assert.deepEqual(await tab.shown(), before);
  }));

test("a tap marks the section that it landed in, though the song has moved on", () =>
  onPhone("", async tab => {
    await tab.goTo("Joy Street");
    await tab.press("Look at step 32");
    const isMarked = async () => (await tab.shown()).marks.includes("No. 3, step 2;");
    assert.equal(await isMarked(), false);
    await tab.press("Play");
    await tab.putDown("No. 3, step 2");
    await tab.wait(0.4);
    const chorus = await tab.shown();
    assert.match(chorus.places, /place 2, Chorus true/);
    await tab.lift();
    assert.equal((await tab.shown()).marks, chorus.marks);
    await tab.press("Pick place 1, Verse");
    assert.equal(await isMarked(), true);
  }));

test("a finger still taps the tempo, and slides it as it goes, each as one step to undo", () =>
  onPhone(turns, async tab => {
    const tempo = async () => parseInt((await tab.shown()).tempo);
    await tab.press("Tempo");
    const tapped = await tempo();
    await tab.putDown("Tempo");
    await tab.slide(60, 0);
    const slid = await tempo();
    await tab.lift();
    assert.ok(60 < tapped && tapped < slid && await tempo() === slid, `${tapped}, then ${slid}`);
    for (const earlier of [tapped, 60]) {
      await tab.press("Undo");
      assert.equal(await tempo(), earlier);
    }
  }));

test("a stylus that drags without scrolling marks the steps that it crossed", () =>
  withHands(browser, turns, desktop, async tab => {
    const [from, to] = [await tab.find("No. 2, step 2"), await tab.find("No. 2, step 4")];
    for (const [action, point] of [["Pressed", from], ["Moved", to], ["Released", to]]) {
      await tab.mouse(action, point, "pen");
    }
    const { marks } = await tab.shown();
    assert.deepEqual(marks.match(/(?<=No\. 2, step )\d+/g), ["2", "3", "4", "7", "8"]);
  }));
