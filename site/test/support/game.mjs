// What the scripts know of the game.

export const bestsKey = "wrapped.bests";
export const firstLayoutKey = "wrapped.floor.first-border";

// The keys that build the first floor's $22 layout.
const right = (count) => " Shift+ArrowRight".repeat(count);
export const cheapest =
  `w${right(2)} Enter${right(1)} Shift+ArrowDown${right(3)} ` +
  `u Enter${right(2)} Shift+ArrowDown${right(1)}`;

// Presses these keys on the first floor or a copy of it, and runs the batch.
export async function win(tab, keys, bill) {
  await tab.has(".transport", 1);
  await tab.until(`(document.querySelector("#board").focus(), true)`);
  await tab.press(keys);
  await tab.click(`[aria-label="Skip to the end"]`);
  await tab.shows(".verdict b", `All 3 delivered, for ${bill}.`);
}

// This starts on the front page, and ends in the copy's "Play".
export async function copyFirstFloor(tab) {
  await tab.click(".new button:last-child");
  await tab.click(".original");
  await tab.click("#to-play");
}

// Gives the link to the design that's open.
export async function share(tab) {
  await tab.click(".bar > button:enabled");
  await tab.has("textarea", 1);
  return tab.ask(`document.querySelector("textarea").value`);
}
