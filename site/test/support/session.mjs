// The setup and cleanup that every script needs.
import assert from "node:assert/strict";
import { mkdtemp, rm } from "node:fs/promises";
import { tmpdir } from "node:os";
import { join } from "node:path";
import { launchChromium, openTab, serve } from "./browser.mjs";

// Runs `play` with Chromium in a new profile. It fails if a page threw, or asked for a missing file.
export async function inSession(play) {
  const problems = [];
  const servers = [];
  const profile = await mkdtemp(join(tmpdir(), "wrapped-"));
  let browser = launchChromium(profile, problems);

  async function restartAfter(stopping) {
    await stopping;
    browser = launchChromium(profile, problems);
  }

  try {
    await play({
      // Gives the front page's address. Each call makes a new host, which has storage of its own.
      async host(folder = "/") {
        const server = await serve(folder, problems);
        servers.push(server);
        return `http://127.0.0.1:${server.address().port}${folder}`;
      },

      open: (url, prelude) => openTab(browser, url, prelude),
      crashAndRestart: () => restartAfter(browser.crash()),
      quitAndRestart: () => restartAfter(browser.quit()),
    });
  } finally {
    await browser.close();
    for (const server of servers) server.close().closeAllConnections();
    await rm(profile, { recursive: true, force: true, maxRetries: 10 });
    for (const problem of problems) console.error(problem);
  }

  assert.deepEqual(problems, []);
}
