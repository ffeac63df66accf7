// Long rests on Joy Street, for test/hidden.mjs and slow/hidden.mjs to play in a hidden tab.
import assert from "node:assert/strict";
import { gaps } from "./sound.mjs";

// `labels` are pressed before Play, and the tab is left at `leaveAt`. `due` is when the first note
// comes after a rest that's longer than `rest`. Those three are in seconds.
export const trials = [
  { tempo: 132, labels: ["Solo No. 3"], leaveAt: 1.5, rest: 7, due: 7.7 },
  { tempo: 50, labels: ["Remove place 4, Chorus", "Solo No. 1"], leaveAt: 5, rest: 35, due: 76.8 },
];

export const titleOf = ({ labels, due }) =>
  `${labels.join(", ")}: the note after the rest comes at ${due} s`;

// `wait(seconds)` lets time pass, and `hide()` hides the tab.
export async function expectNoteOnTime(tab, trial, { wait, hide }) {
  await tab.run(async ({ labels, tempo }) => {
    for (const label of ["Streets", "Joy Street", ...labels]) await bench.click(label);
    await bench.setTempo(tempo);
    await bench.click("Play");
  }, trial);
  await wait(trial.leaveAt);
  await hide();
  await wait(trial.due + 1 - trial.leaveAt);

  const queued = await tab.run(() => bench.queued);
  assert.deepEqual(gaps(queued), []);
  const times = [0, ...queued.filter(it => it.hasNote).map(it => it.begins - queued[0].begins)];
  const note = times.find((time, at) => time - times[at - 1] > trial.rest);
  assert.equal(note?.toFixed(1), `${trial.due}`);
}
