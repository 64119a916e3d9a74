// A static host for the built site, and Chromium to play it in, for the scripts.
import assert from "node:assert/strict";
import { spawn, spawnSync } from "node:child_process";
import { once } from "node:events";
import { readFile } from "node:fs/promises";
import { createServer } from "node:http";
import { extname, join } from "node:path";
import { setTimeout as sleep } from "node:timers/promises";

const patienceMs = 30_000;
const contentTypes = {
  ".css": "text/css",
  ".html": "text/html",
  ".js": "text/javascript",
  ".mjs": "text/javascript",
  ".svg": "image/svg+xml",
};

// Nothing is served outside the folder, and there's no fallback to index.html.
export async function serve(folder, problems) {
  const server = createServer(async (request, response) => {
    const path = new URL(request.url, "http://127.0.0.1").pathname;
    const name = path.slice(folder.length) || "index.html";
    const file = join(process.env.SITE, name);
    const body = path.startsWith(folder) && (await readFile(file).catch(() => null));
    if (!body) {
      problems.push(`the host has nothing at ${path}`);
      response.writeHead(404).end();
      return;
    }

    const type = contentTypes[extname(name)] ?? "application/octet-stream";
    response.writeHead(200, { "content-type": type }).end(body);
  });

  await once(server.listen(0, "127.0.0.1"), "listening");
  return server;
}

function findChromium() {
  const { CHROME, CHROME_PATH } = process.env;
  const names = [CHROME, CHROME_PATH, "chromium", "chromium-browser", "google-chrome"];
  const found = names.find((name) => name && spawnSync(name, ["--version"]).status === 0);
  return found ?? assert.fail("Chromium isn't on PATH");
}

// Chromium is driven by its DevTools protocol, over two pipes. A zero byte ends each message.
export function launchChromium(profile, problems) {
  const flags = [
    "--headless",
    "--log-level=3",
    "--remote-debugging-pipe",
    "--disable-background-networking",
    `--user-data-dir=${profile}`,
  ];

  // Root can't have Chromium's sandbox.
  if (process.getuid() === 0 || process.env.STET_NO_BROWSER_SANDBOX) flags.push("--no-sandbox");
  const child = spawn(findChromium(), flags, {
    stdio: ["ignore", "ignore", "inherit", "pipe", "pipe"],
    timeout: 10 * patienceMs,
    detached: true,
  });

  const waiting = new Map();
  let lastId = 0;
  let unread = "";
  child.stdio[4].setEncoding("utf8").on("data", (chunk) => {
    const messages = (unread + chunk).split("\0");
    unread = messages.pop();
    for (const message of messages.map((text) => JSON.parse(text))) {
      waiting.get(message.id)?.(message);
      if (message.method === "Runtime.exceptionThrown") problems.push(JSON.stringify(message));
    }
  });

  const exited = once(child, "exit");
  function send(method, params = {}, sessionId) {
    const id = ++lastId;
    child.stdio[3].write(JSON.stringify({ id, method, params, sessionId }) + "\0");
    const reply = new Promise((resolve) => waiting.set(id, resolve));
    return Promise.race([reply, exited.then(() => assert.fail("Chromium stopped"))]);
  }

  // A crash takes the whole group of processes, so that none is left to finish writing.
  const crash = () => (process.kill(-child.pid, "SIGKILL"), exited);
  const quit = () => (send("Browser.close").catch(() => {}), exited);
  return { send, crash, quit, close: () => (child.kill(), exited) };
}

// `prelude` is a script to run before the page's own.
export async function openTab(browser, url, prelude) {
  const { targetId } = (await browser.send("Target.createTarget", { url: "about:blank" })).result;
  const attached = await browser.send("Target.attachToTarget", { targetId, flatten: true });
  const send = (method, params) => browser.send(method, params, attached.result.sessionId);
  await send("Runtime.enable");
  if (prelude) {
    await send("Page.enable");
    await send("Page.addScriptToEvaluateOnNewDocument", { source: prelude });
  }

  await send("Page.navigate", { url });

  // There's no answer while one page is giving way to the next.
  const ask = async (expression) =>
    (await send("Runtime.evaluate", { expression })).result?.result.value;
  const find = (selector) => `document.querySelector(${JSON.stringify(selector)})`;

  async function until(expression) {
    const deadline = Date.now() + patienceMs;
    while ((await ask(expression)) !== true) {
      if (Date.now() > deadline) {
        const shown = await ask("location.href + '\\n' + document.body.innerText");
        assert.fail(`This never came true: ${expression}\nThe tab shows ${shown}`);
      }

      await sleep(50);
    }
  }

  return {
    ask,
    until,
    mouse: (event) => send("Input.dispatchMouseEvent", event),
    click: (selector) => until(`(${find(selector)}.click(), true)`),
    shows: (selector, text) => until(`${find(selector)}.textContent === ${JSON.stringify(text)}`),
    has: (selector, count) =>
      until(`document.querySelectorAll(${JSON.stringify(selector)}).length === ${count}`),

    // The keys go to the element that has the focus, and are written as in "Shift+ArrowUp".
    async press(keys) {
      for (const chord of keys.split(" ")) {
        const event = { key: chord.split("+").pop(), modifiers: chord.startsWith("Shift+") ? 8 : 0 };
        await send("Input.dispatchKeyEvent", { type: "keyDown", ...event });
        await send("Input.dispatchKeyEvent", { type: "keyUp", ...event });
      }
    },

    async reload() {
      await ask("window.isStale = true");
      await send("Page.reload");
      await until("!window.isStale");
    },
  };
}
