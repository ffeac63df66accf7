#!/usr/bin/env node
// Plays Joy Street in a tab that's really hidden, on the real clock. Run `stet build`, and then
// `slow/hidden.mjs site/tmp/site`. It takes two minutes.
import assert from "node:assert/strict";
import { after, test } from "node:test";
import { sleep, startBrowser } from "../test/support/chromium.mjs";
import { expectNoteOnTime, titleOf, trials } from "../test/support/rests.mjs";

// A muted Chromium takes every tab for a silent one.
const browser = await startBrowser(process.argv[2], { isMuted: false });
after(() => browser.close());

for (const trial of trials) {
  test(titleOf(trial), () =>
    browser.open("", { device: "real" }, async tab => {
      await expectNoteOnTime(tab, trial, { wait: sleep, hide: tab.leave });
      assert.ok(await tab.run(() => document.hidden));
    }));
}
