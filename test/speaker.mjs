#!/usr/bin/env node
// Listens to the built page through Chromium's Web Audio, which the page tests can't hear.
import assert from "node:assert/strict";
import { after, test } from "node:test";
import { startBrowser } from "./support/chromium.mjs";
import { audible, expectHeardAsRecorded, gaps, sampleRate, stepSeconds } from "./support/sound.mjs";

// One Verse of 12 steps at three tempos. It has a hydrant, a held note, and a tune on a tank.
const slow = { tempo: 50, link: "tune=ATIABAIDAAwBAQBBAAAAAgE8_w8AAAQASCYIAAA" };
const middling = { tempo: 110, link: "tune=AW4ABAIDAAwBAQBBAAAAAgE8_w8AAAQASCYIAAA" };
const fast = { tempo: 200, link: "tune=AcgABAIDAAwBAQBBAAAAAgE8_w8AAAQASCYIAAA" };

const browser = await startBrowser(process.env.SITE);
after(() => browser.close());

for (const [name, { tempo, link }] of Object.entries({ slow, middling, fast })) {
  test(`a ${name} tune is heard just as it's recorded, into its second round`, () =>
    browser.open(link, {}, async tab => {
      const first = await tab.run(async seconds => {
        await bench.click("Play");
        await bench.wait(seconds);
        return bench.queued[0].first;
      }, 15 * stepSeconds(tempo));

      // The page gives its first step a head start of 0.04 s.
      assert.equal(first, 0.04 * sampleRate);
      await expectHeardAsRecorded(tab);
    }));
}

test("on a faster sound card, steps keep their length and the playhead keeps up", async () => {
  const { queued, shown } = await browser.visit(fast.link, { rate: 48_000 }, async () => {
    await bench.click("Play");
    await bench.wait(0.04);

    // This looks 10 ms after each step begins, and 10 ms before it ends.
    const shown = [];
    for (let step = 0; step < 14; step++) {
      await bench.wait(0.01);
      const early = bench.playhead();
      await bench.wait(0.13);
      shown.push(early === bench.playhead() ? early : "moved");
      await bench.wait(0.01);
    }
    return { queued: bench.queued, shown };
  });
  assert.equal(shown.join(" "), "1 2 3 4 5 6 7 8 9 10 11 12 1 2");
  assert.deepEqual(queued.map(step => step.length), Array(17).fill(48_000 * stepSeconds(200)));
  assert.deepEqual(gaps(queued), []);
});

// At 50 bpm, the third step runs from 1.24 s to 1.84 s.
for (const [tempo, moment] of [[200, 1], [50, 1.25], [50, 1.6], [50, 1.83]]) {
  test(`Swoon Street at ${tempo} bpm plays through a freeze at ${moment} s`, () =>
    browser.open("", {}, async tab => {
      await tab.run(async (tempo, moment) => {
        await bench.setTempo(tempo);
        await bench.click("Play");
        await bench.wait(moment);
        bench.stall(0.3);
        await bench.wait(1);
      }, tempo, moment);
      await expectHeardAsRecorded(tab);
    }));
}

for (const tempo of [50, 67, 100, 133, 171, 200]) {
  test(`at ${tempo} bpm, no freeze of 0.3 s leaves a gap, and no edit would be late`, async () => {
    const found = await browser.visit(fast.link, { tempo }, async ({ tempo }) => {
      await bench.setTempo(tempo);
      await bench.click("Play");
      const seconds = 30 / tempo, shown = [], heard = [];
      const stepsPlayed = () => (performance.now() / 1000 - 0.04) / seconds;
      await bench.wait(3);
      const unhindered = bench.queued.filter(step => step.begins > 1);

      // Each freeze comes a little later in its step than the last did.
      for (let tenths = 0.5; tenths < 10; tenths++) {
        await bench.wait((Math.ceil(stepsPlayed()) + tenths / 10 - stepsPlayed()) * seconds);
        bench.stall(0.3);
        await bench.wait((Math.round(stepsPlayed()) + 0.55 - stepsPlayed()) * seconds);
        shown.push(Number(bench.playhead()));
        heard.push(Math.floor(stepsPlayed()) % 12 + 1);
      }
      return { queued: bench.queued, unhindered, shown, heard };
    });
    assert.deepEqual(gaps(found.queued), []);
    assert.deepEqual(found.shown, found.heard);

    // This covers the moments between those. A step that's been queued can't take an edit.
    assert.deepEqual(found.unhindered.filter(step => step.ahead <= 0.3), []);
    assert.deepEqual(found.queued.filter(step => step.ahead > 0.5), []);
  });
}

test("after a stall there's one gap, and no step is lost or piled on another", () =>
  browser.open(fast.link, {}, async tab => {
    const queued = await tab.run(async () => {
      await bench.click("Play");
      await bench.wait(0.25);
      bench.stall(1);
      await bench.wait(0.55);
      return bench.queued;
    });

    // The fifth step ends at 0.79 s. The page wakes at 1.25 s, and allows a head start of 0.04 s.
    assert.deepEqual(gaps(queued), [{ before: 5, seconds: 0.5 }]);
    assert.equal(queued.length, 12);
    const recordedFrom = 5 * stepSeconds(fast.tempo);
    await expectHeardAsRecorded(tab, { heardFrom: queued[5].begins, recordedFrom });
  }));

test("Pause silences a step that's already queued, and Play brings the sound back", async () => {
  const [playing, paused, resumed] = await browser.visit(slow.link, {}, async () => {
    for (const [button, seconds] of [["Play", 0.55], ["Pause", 1], ["Play", 0.5]]) {
      await bench.click(button);
      await bench.wait(seconds);
    }
    const spans = [[0, 0.55], [0.8, 1.55], [1.55, 2.05]];
    return Promise.all(spans.map(([from, to]) => bench.peakHeard(from, to)));
  });
  assert.ok(playing > audible && resumed > audible);
  assert.equal(paused, 0);
});

test("Rewind starts afresh, with nothing left over from before", () =>
  browser.open(slow.link, {}, async tab => {
    await tab.run(async () => {
      await bench.click("Play");
      await bench.wait(0.56);
      await bench.click("Rewind");
      await bench.wait(2);
    });

    // The new sound begins at 0.6 s, and the old one has 0.2 s more to fade.
    await expectHeardAsRecorded(tab, { heardFrom: 0.8, recordedFrom: 0.2 });
  }));

for (const device of ["missing", "stuck"]) {
  test(`with a ${device} sound device, the street plays in mime`, async () => {
    const found = await browser.visit(slow.link, { device }, async ({ device }) => {
      await bench.click("Play");

      // The page waits two seconds for a device to answer.
      await bench.wait(device === "stuck" ? 4.1 : 2.1);
      return [bench.playhead(), bench.queued];
    });
    assert.deepEqual(found, ["4", []]);
  });
}

test("with the browser's own clock and sound device, Play makes a sound", async () => {
  await browser.visit(middling.link, { device: "real" }, async () => {
    const connect = AudioNode.prototype.connect;
    let ear;
    AudioNode.prototype.connect = function (to, ...rest) {
      if (to === this.context.destination) connect.call(this, ear = new AnalyserNode(this.context));
      return connect.call(this, to, ...rest);
    };

    await bench.click("Play");
    const samples = new Float32Array(2048);
    await bench.until("a sound", () => {
      ear?.getFloatTimeDomainData(samples);
      return bench.peak(samples) > 0.05;
    });
  });
});
