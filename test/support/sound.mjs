// What the scripts expect of the page's sound.
import assert from "node:assert/strict";

// A recording has this many samples a second, and so does the bench's sound card.
export const sampleRate = 44_100;

// Samples run to 32,767. A note peaks well over `audible`, and the speaker's and the recording's
// ways of rounding can differ by `rounding`.
export const audible = 2000;
const rounding = 1;

// A tempo is in beats a minute, and a beat is two steps.
export const stepSeconds = tempo => 30 / tempo;
export const stepSamples = tempo => Math.round(sampleRate * 30 / tempo);

// A recording rings out for a second after its last step.
export const recordingSamples = (steps, tempo) => steps * stepSamples(tempo) + sampleRate;

// Each step of `bench.queued` that doesn't begin on the sample after the last one ends, with the
// seconds of silence before it. An overlap is negative.
export function gaps(queued) {
  return queued.slice(1)
    .map((step, at) => {
      const samples = step.first - queued[at].first - queued[at].length;
      return { before: at + 1, seconds: samples / step.rate };
    })
    .filter(gap => gap.seconds !== 0);
}

export function expectSteadySteps(queued, count, tempo) {
  const starts = queued.map(step => step.first - queued[0].first);
  assert.deepEqual(starts, Array.from({ length: count }, (_, at) => at * stepSamples(tempo)));
}

// What's heard from the first step on is the recording, sample for sample. To start either
// elsewhere, give `heardFrom` or `recordedFrom`, in seconds.
export async function expectHeardAsRecorded(tab, starts = {}) {
  const found = await tab.run(starts => bench.compare(starts), starts);
  assert.ok(found.peak > audible && found.difference <= rounding, JSON.stringify(found));
  return found;
}
