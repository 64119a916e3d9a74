#!/usr/bin/env node
// Zooms and pans the floor in the ways that the page tests can't: with the middle button, and by
// the wheel while a key is held.
import assert from "node:assert/strict";
import { inSession } from "./support/session.mjs";

const [ctrl, shift] = [2, 8];
const board = `document.querySelector("#board")`;
const box = `${board}.viewBox.baseVal`;

await inSession(async (session) => {
  const tab = await session.open(`${await session.host()}?floor=10`);
  await tab.shows("h1", "Floor 10 Christmas Eve");

  // Where the middle of the square at 7, 4 is in the window.
  const find = async () => {
    const point = `new DOMPoint(420, 240).matrixTransform(${board}.getScreenCTM())`;
    const { x, y } = JSON.parse(await tab.ask(`JSON.stringify(${point})`));
    return { x, y };
  };

  const start = await find();
  await tab.mouse({ type: "mouseWheel", ...start, deltaX: 0, deltaY: -200, modifiers: ctrl });
  await tab.until(`${box}.width < 800`);

  const end = { x: start.x - 30, y: start.y + 20 };
  await tab.mouse({ type: "mousePressed", ...start, button: "middle", buttons: 4 });
  await tab.mouse({ type: "mouseMoved", ...end, button: "middle", buttons: 4 });
  await tab.mouse({ type: "mouseReleased", ...end, button: "middle" });
  await tab.mouse({ type: "mouseMoved", ...start });
  const moved = await find();
  assert.ok(Math.hypot(moved.x - end.x, moved.y - end.y) < 2, "the square follows the mouse");

  const [left, top] = [await tab.ask(`${box}.x`), await tab.ask(`${box}.y`)];
  await tab.mouse({ type: "mouseWheel", ...start, deltaX: 0, deltaY: -50, modifiers: shift });
  await tab.until(`${box}.x < ${left} && ${box}.y === ${top}`);
  await tab.has(`[aria-label="Undo"]:disabled`, 1);
});
