// Serves the built site on the loopback address, and drives Chromium through its DevTools pipe.
import { spawn } from "node:child_process";
import { once } from "node:events";
import { existsSync, mkdtempSync, rmSync } from "node:fs";
import { readFile } from "node:fs/promises";
import { createServer } from "node:http";
import { tmpdir } from "node:os";
import { delimiter, extname, join } from "node:path";
import { installBench } from "./bench.mjs";

const types = { ".html": "text/html", ".js": "text/javascript", ".svg": "image/svg+xml" };

// This is on the real clock.
export const sleep = seconds => new Promise(resolve => setTimeout(resolve, seconds * 1000));

async function serve(folder) {
  const server = createServer(async (request, response) => {
    const { pathname } = new URL(request.url, "http://127.0.0.1");
    const file = join(folder, pathname === "/" ? "index.html" : pathname);
    const body = await readFile(file).catch(() => undefined);
    response.writeHead(body ? 200 : 404, { "content-type": types[extname(file)] ?? "text/plain" });
    response.end(body);
  });
  await once(server.listen(0, "127.0.0.1"), "listening");
  return server.unref();
}

// This looks where Stet's own page tests do.
function findChromium() {
  const { CHROME, CHROME_PATH, PATH } = process.env;
  const names = ["chrome-headless-shell", "chromium", "chromium-browser", "google-chrome"];
  const onPath = PATH.split(delimiter).flatMap(folder => names.map(name => join(folder, name)));
  const found = [CHROME, CHROME_PATH, ...onPath].find(path => path && existsSync(path));
  if (!found) throw new Error("Chromium isn't on PATH, and CHROME_PATH doesn't name it.");
  return found;
}

export async function startBrowser(site, { isMuted = true } = {}) {
  const server = await serve(site);
  const profile = mkdtempSync(join(tmpdir(), "organ-"));
  const flags = ["--headless", "--remote-debugging-pipe", `--user-data-dir=${profile}`];
  flags.push("--disable-background-networking");
  if (isMuted) flags.push("--mute-audio");
  if (process.env.STET_NO_BROWSER_SANDBOX === "1") flags.push("--no-sandbox");
  const stdio = ["ignore", "ignore", "ignore", "pipe", "pipe"];
  const chromium = spawn(findChromium(), flags, { stdio });
  const exited = once(chromium, "exit");

  const waiting = new Map();
  let unread = "";
  chromium.stdio[4].setEncoding("utf8").on("data", text => {
    const messages = (unread + text).split("\0");
    unread = messages.pop();
    for (const message of messages.map(it => JSON.parse(it))) waiting.get(message.id)?.(message);
  });

  async function send(method, params = {}, sessionId) {
    const id = waiting.size + 1;
    const reply = new Promise(resolve => waiting.set(id, resolve));
    chromium.stdio[3].write(JSON.stringify({ id, method, params, sessionId }) + "\0");
    const { result, error } = await reply;
    if (error) throw new Error(`${method}: ${error.message}`);
    return result;
  }

  // Opens the page on the bench, with nothing saved, and gives the result of `use(tab)`. The
  // functions for `tab.run` run in the page, so they can't use this program's variables.
  async function open(fragment, options, use) {
    const context = await send("Target.createBrowserContext");
    try {
      await send("Browser.setDownloadBehavior", { behavior: "deny", ...context });
      const target = await send("Target.createTarget", { url: "about:blank", ...context });
      const { sessionId } = await send("Target.attachToTarget", { ...target, flatten: true });
      const inTab = (method, params) => send(method, params, sessionId);
      await inTab("Page.enable");
      if (options.slowdown) {
        await inTab("Emulation.setCPUThrottlingRate", { rate: options.slowdown });
      }
      await inTab("Page.addScriptToEvaluateOnNewDocument", {
        source: `(${installBench})(${JSON.stringify(options)})`,
      });
      const url = `http://127.0.0.1:${server.address().port}/#${fragment}`;
      await inTab("Page.navigate", { url });

      async function run(steps, ...values) {
        const { result, exceptionDetails } = await inTab("Runtime.evaluate", {
          expression: `(${steps})(...${JSON.stringify(values)})`,
          awaitPromise: true,
          returnByValue: true,
          userGesture: true,
        });
        if (exceptionDetails) throw new Error(exceptionDetails.exception.description);
        return result.value;
      }

      const leave = () => send("Target.createTarget", { url: "about:blank", ...context });
      return await use({ send: inTab, run, leave });
    } finally {
      await send("Target.disposeBrowserContext", context);
    }
  }

  return {
    open,

    // Gives the result of `steps(options)`, which runs in the page. For real input, see hands.mjs.
    visit: (fragment, options, steps) => open(fragment, options, tab => tab.run(steps, options)),

    async close() {
      send("Browser.close");
      await exited;
      server.close();
      rmSync(profile, { recursive: true, force: true, maxRetries: 10 });
    },
  };
}
