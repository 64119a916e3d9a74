#!/usr/bin/env node
// Shares a win with storage blocked, and with Chromium's own storage filled. The page tests' full
// storage refuses every save, but a real one still takes any that's no longer than what it replaces.
import assert from "node:assert/strict";
import { mkdtemp, rm } from "node:fs/promises";
import { tmpdir } from "node:os";
import { join } from "node:path";
import { launchChromium, openTab, serve } from "./support/browser.mjs";

const block = `Object.defineProperty(window, "localStorage", {
  get() { throw new DOMException("Access is denied.", "SecurityError"); },
})`;

const fill = `for (let size = 1 << 22, count = 0; size > 0; ) {
  try { localStorage.setItem(count++, "x".repeat(size)); } catch { size >>= 1; }
}`;

const refuseBests = `const setItem = Storage.prototype.setItem;
window.isRefusing = true;
Storage.prototype.setItem = function (key, text) {
  if (isRefusing && key.endsWith("wrapped.bests")) throw new DOMException("", "QuotaExceededError");
  setItem.call(this, key, text);
}`;

const warns = `document.body.innerText.includes("Your changes couldn't be saved on this device.")`;
const right = (count) => " Shift+ArrowRight".repeat(count);
const cheapest = `w${right(2)} Enter${right(1)} Shift+ArrowDown${right(3)} u Enter${right(2)} Shift+ArrowDown${right(1)}`;
const withSpareSwitch = `ArrowRight ArrowUp s Enter ArrowDown ArrowLeft ${cheapest}`;

const problems = [];
const profile = await mkdtemp(join(tmpdir(), "wrapped-"));
const servers = [];
const browser = launchChromium(profile, problems);

// Each tab has a host of its own, and so storage of its own.
async function openAlone(query, prelude) {
  const server = await serve("/", problems);
  servers.push(server);
  return openTab(browser, `http://127.0.0.1:${server.address().port}/${query}`, prelude);
}

async function copyFirstFloor(prelude) {
  const tab = await openAlone("", prelude);
  await tab.click(".new button:last-child");
  await tab.click(".original");
  await tab.click("#to-play");
  return tab;
}

async function win(tab, keys, bill) {
  await tab.has(".transport", 1);
  await tab.until(`(document.querySelector("#board").focus(), true)`);
  await tab.press(keys);
  await tab.click(`[aria-label="Skip to the end"]`);
  await tab.shows(".verdict b", `All 3 delivered, for ${bill}.`);
}

async function expectPar(tab, par) {
  await tab.click(".bar > button:enabled");
  await tab.has("textarea", 1);
  const link = await tab.ask(`document.querySelector("textarea").value`);
  const friend = await openAlone(link.slice(link.indexOf("?")));
  await friend.until(`document.querySelector(".targets li:nth-child(3)").innerText.trim() === "${par}"`);
}

try {
  const blocked = await copyFirstFloor(block);
  await win(blocked, cheapest, "$22");
  await blocked.until(warns);
  await blocked.click("#to-design");
  await blocked.shows(".brief", "Ready to share. Your best of $22 is its par.");
  await expectPar(blocked, "$22");

  // Four spare belts cost less than a spare switch, and take more room.
  const full = await copyFirstFloor();
  await win(full, withSpareSwitch, "$30");
  await full.reload();
  await full.has(".transport", 1);
  await full.ask(fill);
  const spareBelts = "Enter ArrowRight Enter ArrowDown ArrowDown Enter ArrowLeft Enter";
  await win(full, `ArrowRight ArrowUp Delete ${spareBelts}`, "$26");
  await full.until(warns);
  await expectPar(full, "$26");
  await full.reload();
  await full.shows(".brief", "Ready to share. Your best of $30 is its par.");
  await expectPar(full, "$30");

  // Here the layout fits and the best doesn't, until there's room for another floor's.
  const partial = await copyFirstFloor();
  await win(partial, withSpareSwitch, "$30");
  await partial.reload();
  await partial.has(".transport", 1);
  await partial.ask(refuseBests);
  await win(partial, "ArrowRight ArrowUp Delete", "$22");
  await partial.until(warns);
  await partial.shows(".brief", "Ready to share. Your best of $22 is its par.");
  await partial.ask("isRefusing = false");
  await partial.click(".verdict a");
  await partial.click("a.start");
  await win(partial, cheapest, "$22");
  await partial.click(`[aria-label="Back to the floors"]`);
  await partial.reload();
  await partial.shows(`[aria-label="Your floors"] .record`, "Best $30, par $30");
} finally {
  await browser.close();
  for (const server of servers) server.close().closeAllConnections();
  await rm(profile, { recursive: true, force: true, maxRetries: 10 });
  for (const problem of problems) console.error(problem);
}

assert.deepEqual(problems, []);
