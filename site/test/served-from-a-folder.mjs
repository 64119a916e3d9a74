#!/usr/bin/env node
// Serves the built site as a plain static host would, at its top and in a folder, and plays it in
// Chromium. The page tests can't see a mistake here, since they always serve it at the top.
import { firstLayoutKey } from "./support/game.mjs";
import { inSession } from "./support/session.mjs";

// The first floor's answer, as the page would have saved it.
const piece = (x, y, piece) => ({ cell: { x, y }, piece });
const solution = JSON.stringify({
  pieces: [
    ...[[1, 1], [3, 2], [5, 2], [7, 2], [8, 2]].map(([x, y]) => piece(x, y, { belt: "right" })),
    ...[[3, 1], [9, 2]].map(([x, y]) => piece(x, y, { belt: "down" })),
    piece(2, 1, { wrapper: ["red", "right"] }),
    piece(6, 2, { unwrapper: "right" }),
  ],
});

// This follows each kind of link that the page has, and loads a floor by its address.
async function play(session, home, entry) {
  const tab = await session.open(home + entry);
  await tab.shows("h1", "Wrapped at Every Border");
  await tab.until(`getComputedStyle(document.querySelector(".floors")).display === "grid"`);
  await tab.until(`document.querySelector("link[rel=icon]").href === "${home}icon.svg"`);
  await tab.until(`(localStorage["${firstLayoutKey}"] = '${solution}', true)`);

  await tab.click("a.start");
  await tab.shows("h1", "Floor 1 The First Border");
  await tab.until(`location.href === "${home}${entry}?floor=1"`);
  await tab.reload();
  await tab.click(`[aria-label="Skip to the end"]`);
  await tab.shows(".verdict b", "All 3 delivered, for $22.");

  await tab.click(".verdict a");
  await tab.shows("h1", "Floor 2 Last On, First Off");
  await tab.click(`[aria-label="Back to the floors"]`);
  await tab.shows(".record", "Best $22, par $22");
  await tab.until(`location.href === "${home}"`);

  await tab.click("a.floor:last-child");
  await tab.shows("h1", "Floor 10 Christmas Eve");
  await tab.until(`location.href === "${home}?floor=10"`);
}

await inSession(async (session) => {
  for (const [folder, entry] of [["/", ""], ["/games/wrapped/", ""], ["/a%20b/", "index.html"]]) {
    await play(session, await session.host(folder), entry);
  }
});
