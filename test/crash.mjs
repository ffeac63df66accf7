#!/usr/bin/env node
// A browser that's killed loses what it hadn't yet written from its local storage to the disk.
// This loses all of that, in the built page, and looks at what the next visit finds.
import assert from "node:assert/strict";
import { after, test } from "node:test";
import { startBrowser } from "./support/chromium.mjs";

const browser = await startBrowser(process.env.SITE);
after(() => browser.close());

test("edits outlast a crash of the browser", async () => {
  const marked = await browser.visit("", { device: "real" }, async () => {
    await bench.click("No. 2, step 3");
    await bench.click("No. 2, step 5");
    await new Promise(resolve => setTimeout(resolve, 3000));
    localStorage.clear();

    const visit = Object.assign(document.createElement("iframe"), { src: "/?again" });
    document.body.append(visit);
    const marks = () => [...visit.contentDocument.querySelectorAll(".paint-4 [aria-pressed=true]")];
    await bench.until("the edits", () => marks().length > 15);
    return marks().slice(0, 3).map(cell => cell.ariaLabel);
  });
  assert.deepEqual(marked, ["No. 2, step 3", "No. 2, step 5", "No. 2, step 17"]);
});
