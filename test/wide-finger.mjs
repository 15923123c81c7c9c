#!/usr/bin/env node
// A browser gives a wide finger's click to a control nearby, which may never have heard the press.
import assert from "node:assert/strict";
import { sleep, twelveRoofs, withTab } from "./chromium.mjs";

async function tap(tab, x, y) {
  const touchPoints = [{ x, y, radiusX: 12, radiusY: 12 }];
  await tab.send("Input.dispatchTouchEvent", { type: "touchStart", touchPoints });
  await sleep(300);
  await tab.send("Input.dispatchTouchEvent", { type: "touchEnd", touchPoints: [] });
  await sleep(200);
}

await withTab(async (tab) => {
  // House 20 sways toward this point after about a second, and a busy machine may be a little off.
  for (const start of [700, 900, 1100, 1300, 1500]) {
    await tab.open(twelveRoofs, { width: 390, height: 844, hasTouch: true });
    await sleep(Math.max(0, start - await tab.run(() => performance.now())));
    await tap(tab, 285, 280);
    assert.deepEqual(await tab.texts("#roofs-left"), ["10"], `a tap at ${start} ms built a roof`);
    const saved = await tab.run(() => localStorage.getItem("square-houses.town"));
    assert.equal(JSON.parse(saved).moves.length, 12);
  }
});
