#!/usr/bin/env node
// A closed list leaves the page its keys, and can still be worked with the rest.
import assert from "node:assert/strict";
import { after, test } from "node:test";
import { startBrowser } from "./support/chromium.mjs";
import { desktop, turns, withHands } from "./support/hands.mjs";

const browser = await startBrowser(process.env.SITE);
after(() => browser.close());

const inTurns = use => withHands(browser, turns, desktop, use);

const look = tab => tab.run(() => {
  const all = selector => [...document.querySelectorAll(selector)];
  return {
    isPlaying: all(".playing").length > 0,
    playhead: bench.playhead(),
    tool: all(".toolbox [aria-pressed=true]")[0].textContent,
    pen: all(".legend [aria-pressed=true]")[0].textContent,
    steps: all(".ruler button").length,
    lists: all("select").map(it => it.selectedOptions[0].text).join("; "),
    open: all("select:open").length,
  };
});

async function expectKey(tab, key, change) {
  const before = await look(tab);
  await tab.type(key);
  assert.deepEqual(await look(tab), { ...before, ...change });
}

test("after a choice from a list, Space plays or pauses and 2 picks the wide main", () =>
  inTurns(async tab => {
    await tab.press("Adjust No. 1");
    for (const [list, isPlaying] of [[".notes select", true], ["Length", false]]) {
      await tab.press(list);
      await tab.type("End", "Enter");
      await expectKey(tab, " ", { isPlaying });
    }
    await expectKey(tab, "2", { tool: "Wide main", steps: 32 });
    await tab.press("Rooftop tank");
    await tab.type("End", "Enter");
    await expectKey(tab, " ", { isPlaying: true, lists: "Tank on No. 8; C3; 32 steps" });
  }));

test("with no mouse, Length can be set to each of its values, open or closed", () =>
  inTurns(async tab => {
    while (await tab.run(() => document.activeElement.ariaLabel) !== "Length") await tab.type("Tab");
    const found = [];
    const closed = [["Home"], ["ArrowDown"], ["ArrowDown"], ["ArrowDown"]];
    const open = [["Enter", "2", "Enter"], ["alt+ArrowDown", "ArrowUp", "Enter"]];
    for (const keys of [...closed, ...open]) {
      await tab.type(...keys);
      found.push((await look(tab)).steps);
    }
    assert.deepEqual(found, [12, 16, 24, 32, 24, 16]);
    assert.equal((await look(tab)).tool, "Narrow pipe");
  }));
