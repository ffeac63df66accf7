#!/usr/bin/env node
// A closed list leaves the page its keys, and can still be worked with the rest.
import assert from "node:assert/strict";
import { after, test } from "node:test";
import { isDeepStrictEqual } from "node:util";
import { startBrowser } from "./support/chromium.mjs";
import { desktop, withHands } from "./support/hands.mjs";
import { turns } from "./support/links.mjs";

const browser = await startBrowser(process.env.SITE);
after(() => browser.close());

const inTurns = use => withHands(browser, turns, desktop, use);

const look = tab => tab.run(() => {
  const all = selector => [...document.querySelectorAll(selector)];
  return {
    isPlaying: all(".playing").length > 0,
    playhead: bench.playhead(),
    tool: all(".toolbox [aria-pressed=true]")[0].textContent,
    pen: all(".legend [aria-pressed=true]")[0].textContent,
    steps: all(".ruler button").length,
    lists: all("select").map(it => it.selectedOptions[0].text).join("; "),
    open: all("select:open").length,
  };
});

async function expectKey(tab, key, change) {
  const before = await look(tab);
  await tab.type(key);
  assert.deepEqual(await look(tab), { ...before, ...change });
}

test("after a choice from a list, Space plays or pauses and 2 picks the wide main", () =>
  inTurns(async tab => {
    await tab.press("Adjust No. 1");
    for (const [list, isPlaying] of [[".notes select", true], ["Length", false]]) {
      await tab.press(list);
      await tab.type("End", "Enter");
      await expectKey(tab, " ", { isPlaying });
    }
    await expectKey(tab, "2", { tool: "Wide main", steps: 32 });
    await tab.press("Rooftop tank");
    await tab.type("End", "Enter");
    await expectKey(tab, " ", { isPlaying: true, lists: "Tank on No. 8; C3; 32 steps" });
  }));

test("with no mouse, Length can be set to each of its values, open or closed", () =>
  inTurns(async tab => {
    for (let stop = 0; stop < 60; stop++) {
      if (await tab.run(() => document.activeElement.ariaLabel) !== "Length") await tab.type("Tab");
    }
    const found = [];
    const closed = [["Home"], ["ArrowDown"], ["ArrowDown"], ["ArrowDown"]];
    const open = [["Enter", "2", "Enter"], ["alt+ArrowDown", "ArrowUp", "Enter"]];
    for (const keys of [...closed, ...open]) {
      await tab.type(...keys);
      found.push((await look(tab)).steps);
    }
    assert.deepEqual(found, [12, 16, 24, 32, 24, 16]);
    assert.equal((await look(tab)).tool, "Narrow pipe");
  }));

// What the help says of each key, in an order that has each one change something.
const helpsKeys = [
  ["r", { playhead: "1" }],
  [" ", { isPlaying: true }],
  [" ", { isPlaying: false }],
  ["2", { tool: "Wide main" }],
  ["3", { tool: "Dig up" }],
  ["1", { tool: "Narrow pipe" }],
  ["s", { pen: "Strike" }],
  ["m", { pen: "Mark" }],
];

test("whatever has the focus, the keys do what the help says and change no list", () =>
  inTurns(async tab => {
    const wrong = [];
    async function tryKeys({ name, target }) {
      await tab.run(() => bench.click("Look at step 2"));
      await tab.run(it => document.querySelector(it).focus(), target);
      for (const [key, change] of helpsKeys) {
        const right = { ...await look(tab), ...change };
        await tab.type(key);
        if (!isDeepStrictEqual(await look(tab), right)) return wrong.push(`${name}: "${key}"`);
      }
    }

    await tab.press("Adjust No. 1");
    await tab.press("Copy a section");
    for (const control of await tab.controls("[role=dialog]")) await tryKeys(control);
    await tab.type("Escape");

    // On a place's dots, Space lifts the place.
    const controls = (await tab.controls()).filter(it => !it.name.startsWith("Move place"));
    for (const control of controls) await tryKeys(control);
    assert.deepEqual(wrong, []);
  }));
