#!/usr/bin/env node
// A stylus counts as a mouse, so one that hasn't hovered builds at its first touch.
import assert from "node:assert/strict";
import { sleep, twelveRoofs, withTab } from "./chromium.mjs";

await withTab(async (tab) => {
  await tab.open(twelveRoofs, { width: 1280, height: 800, hasTouch: true, isWindy: false });
  assert.deepEqual(await tab.texts(".roof-card[aria-pressed=true] b"), ["Cottage"]);
  const { x, y, width, height } = await tab.box("#site-23 .ring");
  const tip = { x: x + width / 2, y: y + height / 2, pointerType: "pen" };
  for (const type of ["mousePressed", "mouseReleased"]) {
    await tab.send("Input.dispatchMouseEvent", { type, ...tip, button: "left", clickCount: 1 });
  }

  await sleep(500);
  assert.deepEqual(await tab.texts(".totals dd"), ["131", "11"]);
});
