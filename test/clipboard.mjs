#!/usr/bin/env node
// Copy a link, in a browser that refuses the clipboard. A page test's browser never does.
import assert from "node:assert/strict";
import { after, test } from "node:test";
import { startBrowser } from "./support/chromium.mjs";
import { turns } from "./support/links.mjs";

const browser = await startBrowser(process.env.SITE);
after(() => browser.close());

test("a link that the browser won't copy is shown whole, and stays", async () => {
  const { origin, notices } = await browser.visit(turns, {}, async () => {
    navigator.clipboard.writeText = async () => { throw new DOMException("", "NotAllowedError"); };
    document.execCommand = () => false;
    await bench.click("Share");
    await bench.click("Copy a link");
    await bench.until("the notice", () => document.querySelector(".toast"));
    await bench.wait(15);
    const notices = [...document.querySelectorAll(".toast")].map(it => it.textContent);
    return { origin: location.origin, notices };
  });
  const notice = `This browser wouldn't copy the link, so here it is: ${origin}/#${turns}`;
  assert.deepEqual(notices, [`${notice}×`]);
});
