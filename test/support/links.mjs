// Links that several scripts open.

// No. 1 plays steps 1 and 2, No. 2 plays 7 and 8, and Hydrant C opens on 13 and 14, at 60 bpm.
export const turns = "tune=ATwBAAUDAAwYJDACAEgDAAAABABMwAAAAAUBAAAwAAA";

// No. 1 holds steps 1 to 4, at 60 bpm.
export const heldNote = "tune=ATwBAAIBAAwCAEgPAAAA";

// The rest are the most that the limits allow.
const row = [255, 255, 255, 255];

// All 87 pipes, a tank, and all 17 taps open on each of 32 steps, at 200 bpm.
function street() {
  const pipes = [], outlets = [];
  for (let from = 0; from < 54; from++) {
    if (from < 51) pipes.push(4 * from + 1);
    if (from % 3 < 2) pipes.push(4 * from + 3);
  }
  for (let site = 1; site <= 17; site++) {
    outlets.push(site, ...(site % 2 ? [2, 0] : [1, 58 + site]), ...row);
  }
  return [200, 3, 8, 87, 17, ...pipes, ...outlets];
}

// Every section is like that, with every note struck, and they take turns in 12 places.
function song() {
  const rows = count => Array(count).fill(row).flat();
  const section = [3, ...rows(17)], places = Array.from({ length: 12 }, (_, at) => at % 4);
  return [...section, ...section, ...section, ...rows(4 * 8), 12, ...places];
}

const fragment = bytes => `tune=${Buffer.from(bytes).toString("base64url")}`;

export const largestStreet = fragment([1, ...street()]);
export const longestSong = fragment([2, ...street(), ...song()]);
