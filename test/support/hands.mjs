// Works the page with the browser's own mouse, touch and key events. Unlike made-up ones, those
// scroll, open lists, and land on whatever is on top.
import { sleep } from "./chromium.mjs";

export const desktop = { width: 1400, height: 1000, deviceScaleFactor: 1, mobile: false };
export const phone = { width: 390, height: 800, deviceScaleFactor: 1, mobile: true };

const keyCodes = { Tab: 9, Enter: 13, Escape: 27, End: 35, Home: 36, ArrowUp: 38, ArrowDown: 40 };

// This runs in the page. A target is a label or a control's text, or else a selector.
function middleOf(target) {
  const isIt = it => (it.ariaLabel ?? it.textContent.trim()) === target && it.checkVisibility();
  const found = [...document.querySelectorAll("button, [aria-label], [role]")].find(isIt)
    ?? document.querySelector(target);
  found.scrollIntoView({ block: "center", inline: "center" });
  const { x, y, width, height } = found.getBoundingClientRect();
  return { x: x + width / 2, y: y + height / 2 };
}

// This runs in the page too. It's what the arranger can see of the piece and its performance.
function shown() {
  const all = selector => [...document.querySelectorAll(selector)];
  const one = selector => document.querySelector(selector);
  return {
    marks: all(".cell[aria-pressed=true]").map(it => it.ariaLabel).join("; "),
    pipes: all(".pipe").length,
    playhead: bench.playhead(),
    readings: one(".readings").textContent,
    places: all(".place").map(it => `${it.ariaLabel} ${it.ariaCurrent}`).join("; "),
    tempo: `${one(".tempo").textContent}, at ${one("[aria-label=Tempo]").value}`,
    canUndo: !one("[aria-label=Undo]").disabled,
    isPlaying: one(".playing") !== null,
    sounds: bench.queued.length,
  };
}

// So does this. It finds every list, and one of each other kind of control.
function controls(within) {
  const all = document.querySelectorAll(`${within} :is(button, input, select, [tabindex="0"])`);
  const kindOf = it => it.tagName === "SELECT" ? it
    : [it.parentElement.classList[0], it.tagName, ...it.classList, it.ariaPressed].join();
  const kinds = new Map([...all].filter(it => it.checkVisibility()).map(it => [kindOf(it), it]));
  return [...kinds.values()].map((it, at) => {
    it.dataset.kind = `${within} ${at}`;
    const name = it.ariaLabel ?? (it.labels?.[0]?.firstChild ?? it).textContent;
    return { name, target: `[data-kind="${it.dataset.kind}"]` };
  });
}

// Opens the page on the bench, and gives `use` a tab that has hands.
export function withHands(browser, fragment, screen, use, options = {}) {
  return browser.open(fragment, options, async ({ send, run }) => {
    await send("Emulation.setDeviceMetricsOverride", screen);
    await send("Emulation.setTouchEmulationEnabled", { enabled: screen.mobile, maxTouchPoints: 5 });
    await run(async () => { await bench.opened(); });

    const settle = () => run(async () => {
      for (let frame = 0; frame < 2; frame++) await new Promise(requestAnimationFrame);
    });

    async function find(target) {
      const point = await run(middleOf, target);
      await settle();
      return point;
    }

    let fingers = [];
    async function touch(type, touchPoints) {
      await send("Input.dispatchTouchEvent", { type, touchPoints: fingers = touchPoints });
      await settle();
    }

    const tab = {
      send,
      run,
      find,
      controls: (within = "body") => run(controls, within),
      shown: () => run(shown),
      wait: seconds => run(seconds => bench.wait(seconds), seconds),

      async putDown(target) {
        await touch("touchStart", [...fingers, { ...await find(target), id: fingers.length }]);
      },

      // The fingers come to rest, so the page doesn't coast when they lift.
      async slide(across, down) {
        for (let move = 0; move < 4; move++) {
          const moved = ({ x, y, id }) => ({ x: x + across / 4, y: y + down / 4, id });
          await touch("touchMove", fingers.map(moved));
        }
        await sleep(0.15);
      },

      lift: () => touch("touchEnd", []),

      // The action is "Pressed", "Moved" or "Released", and the pointer is "mouse" or "pen".
      mouse: (action, point, pointerType = "mouse") => send("Input.dispatchMouseEvent",
        { type: `mouse${action}`, ...point, button: "left", clickCount: 1, pointerType }),

      // This is a tap on a phone, and otherwise a click.
      async pressAt(point) {
        if (screen.mobile) {
          await Promise.all([touch("touchStart", [point]), tab.lift()]);
        } else {
          for (const action of ["Pressed", "Released"]) await tab.mouse(action, point);
        }
        await settle();
      },

      press: async target => tab.pressAt(await find(target)),

      // A key is a name such as "Enter", or a character, and may follow "alt+" or "ctrl+".
      async type(...keys) {
        for (const chord of keys) {
          const [key, held] = chord.split("+").reverse();
          const modifiers = { alt: 1, ctrl: 2 }[held] ?? 0;
          const windowsVirtualKeyCode = keyCodes[key] ?? key.toUpperCase().charCodeAt(0);
          const text = key === "Enter" ? "\r" : key.length === 1 && !held ? key : undefined;
          const event = { key, modifiers, windowsVirtualKeyCode };
          await send("Input.dispatchKeyEvent", { type: "keyDown", ...event, text });
          await send("Input.dispatchKeyEvent", { type: "keyUp", ...event });
          await settle();
        }
      },

      async goTo(street) {
        for (const label of ["Streets", street]) await run(it => bench.click(it), label);
      },
    };
    return await use(tab);
  });
}
