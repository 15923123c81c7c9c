#!/usr/bin/env node
// Reads the screen's pixels, to see that icons show in forced colors, dark and light.
import assert from "node:assert/strict";
import { sleep, twelveRoofs, withTab } from "./chromium.mjs";

// This runs in the page. For each box, it gives the share of its pixels whose contrast between two
// screenshots is at least WCAG's 3 to 1.
async function sharesThatStandOut(boxes, ...screenshots) {
  const [shown, hidden] = await Promise.all(screenshots.map(async (base64) => {
    const bytes = Uint8Array.from(atob(base64), (letter) => letter.charCodeAt(0));
    const picture = await createImageBitmap(new Blob([bytes]));
    const canvas = new OffscreenCanvas(picture.width, picture.height).getContext("2d");
    canvas.drawImage(picture, 0, 0);
    return canvas;
  }));

  function lights(canvas, { x, y, width, height }) {
    const { data } = canvas.getImageData(x, y, width, height);
    const linear = (i) => (data[i] / 255) ** 2.2;
    return Array.from({ length: data.length / 4 }, (_, i) =>
      0.05 + 0.2126 * linear(4 * i) + 0.7152 * linear(4 * i + 1) + 0.0722 * linear(4 * i + 2));
  }

  return boxes.map((box) => {
    const [a, b] = [lights(shown, box), lights(hidden, box)];
    return a.filter((light, i) => Math.max(light / b[i], b[i] / light) >= 3).length / a.length;
  });
}

// The names of the icons that make too little difference to the screen, out of `count` or more.
async function blankIcons(tab, selector, count) {
  const screenshot = async () => (await tab.send("Page.captureScreenshot")).data;
  const setVisibility = (value) => tab.run((selector, value) => {
    for (const shape of document.querySelectorAll(`:is(${selector}) *`)) shape.style.visibility = value;
  }, selector, value);

  await sleep(700);
  const icons = await tab.run((selector) => [...document.querySelectorAll(selector)].map((icon) => ({
    name: icon.parentElement.ariaLabel ?? icon.parentElement.textContent,
    box: icon.getBoundingClientRect().toJSON(),
  })), selector);
  assert.ok(icons.length >= count, `only ${icons.length} match ${selector}`);

  const shown = await screenshot();
  await setVisibility("hidden");
  const hidden = await screenshot();
  await setVisibility("");
  const shares = await tab.run(sharesThatStandOut, icons.map((icon) => icon.box), shown, hidden);
  return icons.filter((_, i) => shares[i] < 0.02).map((icon) => icon.name);
}

const click = (tab, selector) => tab.run((it) => document.querySelector(it).click(), selector);

await withTab(async (tab) => {
  for (const scheme of ["dark", "light"]) {
    const media = { "forced-colors": "active", "prefers-color-scheme": scheme };
    await tab.open(twelveRoofs, { width: 1200, height: 760, isWindy: false, media });
    assert.deepEqual(await blankIcons(tab, "button.gift svg", 6), []);
    await click(tab, "[aria-label='Give Bjorn the hammock']");
    assert.deepEqual(await blankIcons(tab, ".given svg", 1), []);
  }
});
