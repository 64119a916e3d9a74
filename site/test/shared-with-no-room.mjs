#!/usr/bin/env node
// Shares a win with storage blocked, and with Chromium's own storage filled. The page tests' full
// storage refuses every save, but a real one still takes any that's no longer than what it replaces.
import { bestsKey, cheapest, copyFirstFloor, share, win } from "./support/game.mjs";
import { inSession } from "./support/session.mjs";

const block = `Object.defineProperty(window, "localStorage", {
  get() { throw new DOMException("Access is denied.", "SecurityError"); },
})`;

const fill = `for (let size = 1 << 22, count = 0; size > 0; ) {
  try { localStorage.setItem(count++, "x".repeat(size)); } catch { size >>= 1; }
}`;

const refuseBests = `const setItem = Storage.prototype.setItem;
window.isRefusing = true;
Storage.prototype.setItem = function (key, text) {
  if (isRefusing && key.endsWith("${bestsKey}")) throw new DOMException("", "QuotaExceededError");
  setItem.call(this, key, text);
}`;

const warns = `document.body.innerText.includes("Your changes couldn't be saved on this device.")`;
const withSpareSwitch = `ArrowRight ArrowUp s Enter ArrowDown ArrowLeft ${cheapest}`;

// Each tab has a host of its own, and so storage of its own.
async function openCopy(session, prelude) {
  const tab = await session.open(await session.host(), prelude);
  await copyFirstFloor(tab);
  return tab;
}

async function expectPar(session, tab, par) {
  const link = await share(tab);
  const friend = await session.open((await session.host()) + link.slice(link.indexOf("?")));
  await friend.until(`document.querySelector(".targets li:nth-child(3)").innerText.trim() === "${par}"`);
}

await inSession(async (session) => {
  const blocked = await openCopy(session, block);
  await win(blocked, cheapest, "$22");
  await blocked.until(warns);
  await blocked.click("#to-design");
  await blocked.shows(".brief", "Ready to share. Your best of $22 is its par.");
  await expectPar(session, blocked, "$22");

  // Four spare belts cost less than a spare switch, and take more room.
  const full = await openCopy(session);
  await win(full, withSpareSwitch, "$30");
  await full.reload();
  await full.has(".transport", 1);
  await full.ask(fill);
  const spareBelts = "Enter ArrowRight Enter ArrowDown ArrowDown Enter ArrowLeft Enter";
  await win(full, `ArrowRight ArrowUp Delete ${spareBelts}`, "$26");
  await full.until(warns);
  await expectPar(session, full, "$26");
  await full.reload();
  await full.shows(".brief", "Ready to share. Your best of $30 is its par.");
  await expectPar(session, full, "$30");

  // Here the layout fits and the best doesn't, until there's room for another floor's.
  const partial = await openCopy(session);
  await win(partial, withSpareSwitch, "$30");
  await partial.reload();
  await partial.has(".transport", 1);
  await partial.ask(refuseBests);
  await win(partial, "ArrowRight ArrowUp Delete", "$22");
  await partial.until(warns);
  await partial.shows(".brief", "Ready to share. Your best of $22 is its par.");
  await partial.ask("isRefusing = false");
  await partial.click(".verdict a");
  await partial.click("a.start");
  await win(partial, cheapest, "$22");
  await partial.click(`[aria-label="Back to the floors"]`);
  await partial.reload();
  await partial.shows(`[aria-label="Your floors"] .record`, "Best $30, par $30");
});
