#!/usr/bin/env node
// Older links sound as they did. Each digest is of the recording that the page made of that link
// before it had songs.
import assert from "node:assert/strict";
import { after, test } from "node:test";
import { startBrowser } from "./support/chromium.mjs";
import { heldNote } from "./support/links.mjs";

const recordings = {
  "a tune that drains its tank": {
    link: "tune=AW4BCBAJAAwYJDA8SFRgbHiEkJyotAIBOf__AAADAQBJSQAABAE8__8AAAYBQP__AAAIAEUDQAAACgBICCAAAAwASoAIAAAOAEwwBAAAEAJPAAMAAA",
    digest: "9e1ce4d8c337a9d2c0cbeaf52fcd2c249e1e92e6bbfb8b1b825e841ab21eb14f",
  },
  "a street with every voice": {
    link: "tune=AYkCBAQGAQwO0wEAAAEAAAACADACAQAAAwEAAAAAAAQBPYAAAQAQAlT_____EQIAAACAgA",
    digest: "fdff7dcfb587b2cc1a24b840cfcb322c5736c537b19cdca0377d443365991b55",
  },
  "one held note": {
    link: heldNote,
    digest: "4215c2e2f8366a3669f4355eb4dc47d24a73ae7a6c14ed589b58435eb1e6e214",
  },
};

const browser = await startBrowser(process.env.SITE);
after(() => browser.close());

for (const [name, { link, digest }] of Object.entries(recordings)) {
  test(`the recording of ${name} is byte for byte what it was`, async () => {
    const found = await browser.visit(link, {}, async () => {
      const file = (await bench.recorded()).buffer;
      return [...new Uint8Array(await crypto.subtle.digest("SHA-256", file))];
    });
    assert.equal(Buffer.from(found).toString("hex"), digest);
  });
}
