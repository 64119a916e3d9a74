#!/usr/bin/env node
// Kills Chromium two seconds after a save, and opens the game again in the same profile. The page
// tests can't do that, so they only imitate what a crash takes.
import { setTimeout as sleep } from "node:timers/promises";
import { bestsKey, cheapest, copyFirstFloor, firstLayoutKey, share, win } from "./support/game.mjs";
import { inSession } from "./support/session.mjs";

async function crashAndReopen(session, home) {
  await sleep(2000);
  await session.crashAndRestart();
  return session.open(home);
}

// The game is opened over a belt and a best that an earlier version has left on disk.
async function saveAsEarlierVersion(session, home) {
  const tab = await session.open(home);
  await tab.shows("h1", "Wrapped at Every Border");
  const saves = {
    [firstLayoutKey]: `{"pieces":[{"cell":{"x":1,"y":1},"piece":{"belt":"up"}}]}`,
    [bestsKey]: `{"by_floor":{"first-border":30}}`,
  };

  await tab.until(`(Object.assign(localStorage, ${JSON.stringify(saves)}), true)`);
  await session.quitAndRestart();
}

// Wins a copy of the first floor, and opens its link. Then deletes both.
async function designShareAndDelete(session, home, tab) {
  const [yours, friends] = [`[aria-label="Your floors"]`, `[aria-label="From friends"]`];
  await tab.click(`[aria-label="Back to the floors"]`);
  await copyFirstFloor(tab);
  await win(tab, cheapest, "$22");
  const friend = await session.open(await share(tab));
  await friend.shows("h1", "From a friend The First Border");

  tab = await crashAndReopen(session, home);
  for (const list of [yours, friends]) await tab.shows(`${list} .record`, "Best $22, par $22");

  // Quitting puts them on disk, from where a crash could bring them back.
  await session.quitAndRestart();
  tab = await session.open(home);
  for (const list of [yours, friends]) {
    await tab.click(`${list} .deletable > button`);
    await tab.click("dialog.confirm .danger");
    await tab.has(`${list} .record`, 0);
  }

  tab = await crashAndReopen(session, home);
  await sleep(1000);
  await tab.has("a.floor", 10);
}

await inSession(async (session) => {
  const home = await session.host("/wrapped/");
  await saveAsEarlierVersion(session, home);
  let tab = await session.open(`${home}?floor=1`);
  await tab.has("#board .belt", 1);
  await win(tab, cheapest, "$22");

  tab = await crashAndReopen(session, home);
  await tab.shows(".record", "Best $22, par $22");
  await tab.click("a.floor");
  await tab.has("#board .belt", 7);
  await tab.has("#board .machine", 2);
  await tab.click(`[aria-label="Clear the floor"]`);

  tab = await crashAndReopen(session, home);
  await tab.shows(".record", "Best $22, par $22");
  await tab.click("a.floor");
  await tab.shows("h1", "Floor 1 The First Border");
  await tab.has("#board .belt", 0);
  await tab.click(`[aria-label="Back to my best"]:enabled`);
  await tab.has("#board .belt", 7);
  await tab.has("#board .machine", 2);
  await designShareAndDelete(session, home, tab);
});
