// This runs in the page, before the page's own code, and gives a test `bench` to work with.
//
// Unless `device` is "real", the page gets a clock that moves only in `bench.wait`, and a Web Audio
// that's rendered afterward. So a slow machine hears just the same samples as a fast one.
export function installBench({ device = "working", rate = 44_100 }) {
  const realTimeout = setTimeout.bind(window);
  const settle = () => new Promise(resolve => realTimeout(resolve));
  const timers = new Map();
  const queued = [];
  let milliseconds = 0, lastTimer = 0, timersResume = 0, audio, rendering, download;

  async function until(what, find) {
    for (let tries = 0; tries < 3000; tries++) {
      const found = find();
      if (found) return found;
      await new Promise(resolve => realTimeout(resolve, 20));
    }
    throw new Error(`Gave up waiting for ${what}.`);
  }

  function takeOverTime() {
    performance.now = () => milliseconds;
    window.clearTimeout = id => timers.delete(id);
    window.setTimeout = (run, delay = 0, ...args) => {
      // A real timer is always a little late, and that mustn't add up from step to step.
      const due = Math.max(milliseconds + delay + 3, timersResume);
      timers.set(++lastTimer, { due, isPages: true, run: () => run(...args) });
      return lastTimer;
    };

    // A source says that it has ended by the sound card's clock, which no hidden tab slows.
    function endAt(source, seconds) {
      const due = Math.max(seconds * 1000, milliseconds) + 3;
      timers.set(++lastTimer, { due, run: () => source.dispatchEvent(new Event("ended")) });
    }

    const stop = AudioScheduledSourceNode.prototype.stop;
    AudioScheduledSourceNode.prototype.stop = function (when = 0) {
      endAt(this, when);
      stop.call(this, when);
    };

    window.AudioContext = class extends OfflineAudioContext {
      #state = "suspended";
      constructor() {
        super({ numberOfChannels: 2, length: 12 * rate, sampleRate: rate });
        audio = this;
      }
      get currentTime() { return milliseconds / 1000; }
      get state() { return this.#state; }
      async resume() {
        if (device === "stuck") await new Promise(() => {});
        this.#state = "running";
      }
    };
    if (device === "missing") delete window.AudioContext;
  }

  function watchSteps() {
    const start = AudioBufferSourceNode.prototype.start;
    AudioBufferSourceNode.prototype.start = function (wanted = 0, ...rest) {
      // A real sound card can't play in the past, and starts a late sound at once.
      const { currentTime, sampleRate } = this.context, begins = Math.max(wanted, currentTime);
      queued.push({
        begins,
        ahead: begins - currentTime,
        rate: sampleRate,
        first: Math.round(begins * sampleRate),
        length: this.buffer.length,
        hasNote: peak(this.buffer.getChannelData(0)) > 0.1,
      });
      start.call(this, begins, ...rest);
    };
  }

  const peak = samples => samples.reduce((most, it) => Math.max(most, Math.abs(it)), 0);

  // Where a moment is in a list of samples that go left, right, left and so on.
  const indexAt = seconds => 2 * Math.round(seconds * rate);

  // All that came out of the speakers, in 16 bits. It's rendered once, so this ends the listening.
  async function heard() {
    const sound = await (rendering ??= audio.startRendering());
    const sides = [sound.getChannelData(0), sound.getChannelData(1)];
    const length = 2 * Math.floor(audio.currentTime * rate);
    return Int16Array.from({ length }, (_, at) => sides[at % 2][at >> 1] * 32_767);
  }

  const opened = () => until("the link", () => document.querySelector(".ruler") && !location.hash);

  if (device !== "real") takeOverTime();
  watchSteps();

  const createObjectURL = URL.createObjectURL;
  URL.createObjectURL = blob => createObjectURL(download = blob);

  window.bench = {
    // Each step that has gone to the sound card. It `begins` at so many seconds, and was queued so
    // many `ahead` of that. `first` and `length` are in samples, of which a second has `rate`.
    queued,
    peak,
    until,
    opened,
    playhead: () => document.querySelector(".ruler [aria-current=true]").textContent,

    async click(label) {
      const isIt = it => (it.ariaLabel ?? it.textContent.trim()) === label;
      await opened();
      [...document.querySelectorAll("button, [role=menuitem]")].find(isIt).click();
      await settle();
    },

    async setTempo(tempo) {
      await opened();
      const slider = document.querySelector("[aria-label=Tempo]");
      slider.value = tempo;
      slider.dispatchEvent(new Event("input", { bubbles: true }));
      await settle();
    },

    async wait(seconds) {
      const end = milliseconds + seconds * 1000;
      for (;;) {
        const [id, timer] = [...timers].sort((a, b) => a[1].due - b[1].due)[0] ?? [];
        if (!timer || timer.due > end) break;
        timers.delete(id);
        milliseconds = Math.max(milliseconds, timer.due);
        timer.run();
        await settle();
      }
      milliseconds = end;
      await new Promise(requestAnimationFrame);
    },

    // Time passes, but the page is too busy to run its timers.
    stall(seconds) { milliseconds += seconds * 1000; },

    // The page's timers wait this long, as they may in a hidden tab that's silent.
    hide(seconds) {
      timersResume = milliseconds + seconds * 1000;
      for (const timer of timers.values()) {
        if (timer.isPages) timer.due = Math.max(timer.due, timersResume);
      }
    },

    // The loudest sample that was heard between two moments, which are in seconds.
    async peakHeard(from = 0, to = Infinity) {
      return peak((await heard()).subarray(indexAt(from), indexAt(to)));
    },

    // The samples of the page's WAV file, which follow a header of 44 bytes.
    async recorded() {
      await this.click("Share");
      await this.click("Download a recording");
      const file = await until("the recording", () => download);
      return new Int16Array(await file.arrayBuffer(), 44);
    },

    // Lays what was heard from one moment on over the recording from another.
    async compare({ heardFrom = queued[0].begins, recordedFrom = 0 }) {
      const played = (await heard()).subarray(indexAt(heardFrom));
      const whole = await this.recorded(), recorded = whole.subarray(indexAt(recordedFrom));
      if (recorded.length < played.length) throw new Error("The recording ends too soon.");
      const difference = peak(Int32Array.from(played, (it, at) => it - recorded[at]));
      return { peak: peak(played), difference, samplesRecorded: whole.length / 2 };
    },
  };
}
