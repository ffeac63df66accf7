// This runs in the page, before the page's own code, and gives a test `bench` to work with.
//
// Unless `device` is "real", the page gets a clock that moves only in `bench.wait`, and a Web Audio
// that's rendered afterward. So a slow machine hears just the same samples as a fast one.
export function installBench({ device = "working", rate = 44_100 }) {
  const realTimeout = setTimeout.bind(window);
  const settle = () => new Promise(resolve => realTimeout(resolve));
  const timers = new Map();
  const queued = [];
  let milliseconds = 0, lastTimer = 0, timersResume = 0, audio, download;

  async function until(what, find) {
    for (let tries = 0; tries < 3000; tries++) {
      const found = find();
      if (found) return found;
      await new Promise(resolve => realTimeout(resolve, 20));
    }
    throw new Error(`Gave up waiting for ${what}.`);
  }

  function takeOverTime() {
    performance.now = () => milliseconds;
    window.clearTimeout = id => timers.delete(id);
    window.setTimeout = (run, delay = 0, ...args) => {
      // A real timer is always a little late, and that mustn't add up from step to step.
      const due = Math.max(milliseconds + delay + 3, timersResume);
      timers.set(++lastTimer, { due, isPages: true, run: () => run(...args) });
      return lastTimer;
    };

    // A source says that it has ended by the sound card's clock, which no hidden tab slows.
    function endAt(source, seconds) {
      const due = Math.max(seconds * 1000, milliseconds) + 3;
      timers.set(++lastTimer, { due, run: () => source.dispatchEvent(new Event("ended")) });
    }

    const stop = AudioScheduledSourceNode.prototype.stop;
    AudioScheduledSourceNode.prototype.stop = function (when = 0) {
      endAt(this, when);
      stop.call(this, when);
    };

    window.AudioContext = class extends OfflineAudioContext {
      #state = "suspended";
      constructor() {
        super({ numberOfChannels: 2, length: 12 * rate, sampleRate: rate });
        audio = this;
      }
      get currentTime() { return milliseconds / 1000; }
      get state() { return this.#state; }
      async resume() {
        if (device === "stuck") await new Promise(() => {});
        this.#state = "running";
      }
    };
    if (device === "missing") delete window.AudioContext;

    const start = AudioBufferSourceNode.prototype.start;
    AudioBufferSourceNode.prototype.start = function (wanted = 0, ...rest) {
      // A real sound card can't play in the past, and starts a late sound at once.
      const when = Math.max(wanted, audio.currentTime);
      const ahead = when - audio.currentTime;
      queued.push({ first: Math.round(when * rate), length: this.buffer.length, ahead });
      if (bench.peak(this.buffer.getChannelData(0)) > 0.1) bench.notes.push(when);
      start.call(this, when, ...rest);
    };
  }

  const opened = () => until("the link", () => document.querySelector(".ruler") && !location.hash);

  if (device !== "real") takeOverTime();

  const createObjectURL = URL.createObjectURL;
  URL.createObjectURL = blob => createObjectURL(download = blob);

  window.bench = {
    queued,

    // When each step that has a note in it begins, in seconds.
    notes: [],
    until,
    opened,
    playhead: () => document.querySelector(".ruler [aria-current=true]").textContent,

    async click(label) {
      const isIt = it => (it.ariaLabel ?? it.textContent.trim()) === label;
      await opened();
      [...document.querySelectorAll("button, [role=menuitem]")].find(isIt).click();
      await settle();
    },

    async setTempo(tempo) {
      await opened();
      const slider = document.querySelector("[aria-label=Tempo]");
      slider.value = tempo;
      slider.dispatchEvent(new Event("input", { bubbles: true }));
      await settle();
    },

    async wait(seconds) {
      const end = milliseconds + seconds * 1000;
      for (;;) {
        const [id, timer] = [...timers].sort((a, b) => a[1].due - b[1].due)[0] ?? [];
        if (!timer || timer.due > end) break;
        timers.delete(id);
        milliseconds = Math.max(milliseconds, timer.due);
        timer.run();
        await settle();
      }
      milliseconds = end;
      await new Promise(requestAnimationFrame);
    },

    // Time passes, but the page is too busy to run its timers.
    stall(seconds) { milliseconds += seconds * 1000; },

    // The page's timers wait this long, as they may in a hidden tab that's silent.
    hide(seconds) {
      timersResume = milliseconds + seconds * 1000;
      for (const timer of timers.values()) {
        if (timer.isPages) timer.due = Math.max(timer.due, timersResume);
      }
    },

    // All that came out of the speakers, as 16-bit samples that go left, right, left and so on.
    async heard() {
      const sound = await audio.startRendering();
      const sides = [sound.getChannelData(0), sound.getChannelData(1)];
      const length = 2 * Math.floor(audio.currentTime * rate);
      return Int16Array.from({ length }, (_, at) => sides[at % 2][at >> 1] * 32_767);
    },

    // The same, for the page's WAV file.
    async recorded() {
      await this.click("Share");
      await this.click("Download a recording");
      const file = await until("the recording", () => download);
      return new Int16Array(await file.arrayBuffer(), 44);
    },

    peak: samples => samples.reduce((most, it) => Math.max(most, Math.abs(it)), 0),
    largestDifference: (samples, others) =>
      samples.reduce((most, it, at) => Math.max(most, Math.abs(it - others[at])), 0),
  };
}
