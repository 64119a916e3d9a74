#!/usr/bin/env node
// Kills Chromium two seconds after a save, and opens the game again in the same profile. The page
// tests can't do that, so they only imitate what a crash takes.
import assert from "node:assert/strict";
import { mkdtemp, rm } from "node:fs/promises";
import { tmpdir } from "node:os";
import { join } from "node:path";
import { setTimeout as sleep } from "node:timers/promises";
import { launchChromium, openTab, serve } from "./support/browser.mjs";

const problems = [];
const profile = await mkdtemp(join(tmpdir(), "wrapped-"));
const server = await serve("/wrapped/", problems);
const home = `http://127.0.0.1:${server.address().port}/wrapped/`;
let browser = launchChromium(profile, problems);

async function crashAndReopen() {
  await sleep(2000);
  await browser.crash();
  browser = launchChromium(profile, problems);
  return openTab(browser, home);
}

// Builds the $22 layout, and runs it.
async function winFirstFloor(tab) {
  const right = (count) => " Shift+ArrowRight".repeat(count);
  await tab.until(`(document.querySelector("#board").focus(), true)`);
  await tab.press(`w${right(2)} Enter${right(1)} Shift+ArrowDown${right(3)} u Enter${right(2)}`);
  await tab.press(`Shift+ArrowDown${right(1)}`);
  await tab.click(`[aria-label="Skip to the end"]`);
  await tab.shows(".verdict b", "All 3 delivered, for $22.");
}

// The game is opened over a belt and a best that an earlier version has left on disk.
async function saveAsEarlierVersion() {
  const tab = await openTab(browser, home);
  await tab.shows("h1", "Wrapped at Every Border");
  const saves = {
    "wrapped.floor.first-border": `{"pieces":[{"cell":{"x":1,"y":1},"piece":{"belt":"up"}}]}`,
    "wrapped.bests": `{"by_floor":{"first-border":30}}`,
  };

  await tab.until(`(Object.assign(localStorage, ${JSON.stringify(saves)}), true)`);
  await browser.quit();
  browser = launchChromium(profile, problems);
}

// Wins a copy of the first floor, and opens its link. Then deletes both.
async function designShareAndDelete(tab) {
  const [yours, friends] = [`[aria-label="Your floors"]`, `[aria-label="From friends"]`];
  await tab.click(`[aria-label="Back to the floors"]`);
  await tab.click(".new button:last-child");
  await tab.click(".original");
  await tab.click("#to-play");
  await tab.has(".transport", 1);
  await winFirstFloor(tab);
  await tab.click(".bar > button:enabled");
  await tab.has("textarea", 1);
  const friend = await openTab(browser, await tab.ask(`document.querySelector("textarea").value`));
  await friend.shows("h1", "From a friend The First Border");

  tab = await crashAndReopen();
  for (const list of [yours, friends]) await tab.shows(`${list} .record`, "Best $22, par $22");

  // Quitting puts them on disk, from where a crash could bring them back.
  await browser.quit();
  browser = launchChromium(profile, problems);
  tab = await openTab(browser, home);
  for (const list of [yours, friends]) {
    await tab.click(`${list} .deletable > button`);
    await tab.click("dialog.confirm .danger");
    await tab.has(`${list} .record`, 0);
  }

  tab = await crashAndReopen();
  await sleep(1000);
  await tab.has("a.floor", 10);
}

try {
  await saveAsEarlierVersion();
  let tab = await openTab(browser, `${home}?floor=1`);
  await tab.has("#board .belt", 1);
  await winFirstFloor(tab);

  tab = await crashAndReopen();
  await tab.shows(".record", "Best $22, par $22");
  await tab.click("a.floor");
  await tab.has("#board .belt", 7);
  await tab.has("#board .machine", 2);
  await tab.click(`[aria-label="Clear the floor"]`);

  tab = await crashAndReopen();
  await tab.shows(".record", "Best $22, par $22");
  await tab.click("a.floor");
  await tab.shows("h1", "Floor 1 The First Border");
  await tab.has("#board .belt", 0);
  await tab.click(`[aria-label="Back to my best"]:enabled`);
  await tab.has("#board .belt", 7);
  await tab.has("#board .machine", 2);
  await designShareAndDelete(tab);
} finally {
  await browser.close();
  server.close().closeAllConnections();
  await rm(profile, { recursive: true, force: true, maxRetries: 10 });
  for (const problem of problems) console.error(problem);
}

assert.deepEqual(problems, []);
