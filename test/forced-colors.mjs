#!/usr/bin/env node
// Reads the screen's pixels, to see that each button's icon shows in forced colors, dark and light.
// A card's words are read in the same way.
import assert from "node:assert/strict";
import { sleep, twelveRoofs, withTab } from "./chromium.mjs";

// This runs in the page. For each icon, it gives the share of its pixels that have enough contrast
// between two screenshots. That's WCAG's 3 to 1, or half as much in a button that's dimmed.
async function sharesThatStandOut(icons, ...screenshots) {
  const [shown, hidden] = await Promise.all(screenshots.map(async (base64) => {
    const bytes = Uint8Array.from(atob(base64), (letter) => letter.charCodeAt(0));
    const picture = await createImageBitmap(new Blob([bytes]));
    const canvas = new OffscreenCanvas(picture.width, picture.height).getContext("2d");
    canvas.drawImage(picture, 0, 0);
    return canvas;
  }));

  function lights(canvas, { x, y, width, height }) {
    const { data } = canvas.getImageData(x, y, width, height);
    const linear = (i) => (data[i] / 255) ** 2.2;
    return Array.from({ length: data.length / 4 }, (_, i) =>
      0.05 + 0.2126 * linear(4 * i) + 0.7152 * linear(4 * i + 1) + 0.0722 * linear(4 * i + 2));
  }

  return icons.map(({ box, isDimmed }) => {
    const enough = isDimmed ? 1.5 : 3;
    const [a, b] = [lights(shown, box), lights(hidden, box)];
    return a.filter((light, i) => Math.max(light / b[i], b[i] / light) >= enough).length / a.length;
  });
}

// The names of the icons that make too little difference to the screen, out of `count` or more.
async function blankIcons(tab, selector, count) {
  const screenshot = async () => (await tab.send("Page.captureScreenshot")).data;
  const setVisibility = (value) => tab.run((selector, value) => {
    // An <svg> keeps its own background, since that's what the drawing has to stand out from.
    const parts = document.querySelectorAll(`:is(${selector}):not(svg), :is(${selector}) *`);
    for (const part of parts) part.style.visibility = value;
  }, selector, value);

  await sleep(700);
  const icons = await tab.run((selector) => [...document.querySelectorAll(selector)].map((icon) => ({
    name: icon.parentElement.ariaLabel ?? icon.parentElement.textContent,
    isDimmed: icon.closest(":disabled, [aria-disabled=true]") !== null,
    box: icon.getBoundingClientRect().toJSON(),
  })), selector);
  assert.ok(icons.length >= count, `only ${icons.length} match ${selector}`);

  const shown = await screenshot();
  await setVisibility("hidden");
  const hidden = await screenshot();
  await setVisibility("");
  const shares = await tab.run(sharesThatStandOut, icons, shown, hidden);
  return icons.filter((_, i) => shares[i] < 0.02).map((icon) => icon.name);
}

const click = (tab, selector) => tab.run((it) => document.querySelector(it).click(), selector);

async function hoverOverEveryButton(tab) {
  await tab.send("DOM.enable");
  await tab.send("CSS.enable");
  const { root } = await tab.send("DOM.getDocument");
  const found = await tab.send("DOM.querySelectorAll", { nodeId: root.nodeId, selector: "button" });
  for (const nodeId of found.nodeIds) {
    await tab.send("CSS.forcePseudoState", { nodeId, forcedPseudoClasses: ["hover"] });
  }
}

const faults = [];
await withTab(async (tab) => {
  for (const scheme of ["dark", "light"]) {
    const media = { "forced-colors": "active", "prefers-color-scheme": scheme };
    async function look(state, count) {
      const blank = await blankIcons(tab, "button :is(svg, b, .slopes), .given svg", count);
      faults.push(...blank.map((name) => `${scheme}, ${state}: ${name}`));
    }

    for (const [width, height] of [[1200, 760], [390, 844]]) {
      await tab.open(twelveRoofs, { width, height, media });
      await look("as it opens", 26);
      await hoverOverEveryButton(tab);
      await look("pointed at", 26);

      // Each switch is now the other way, and the hammock is in Bjorn's row.
      await tab.open({ ...twelveRoofs, mode: "free" }, { width, height, isWindy: false, media });
      for (const name of ["Give Bjorn the hammock", "Sound", "Zoom in"]) {
        await click(tab, `[aria-label='${name}']`);
      }
      for (const button of [".tool", ".seeds"]) await click(tab, button);
      assert.equal((await tab.texts(".given svg")).length, 1);
      await look("switched", 31);
      await hoverOverEveryButton(tab);
      await look("switched and pointed at", 31);

      await tab.open({ town: 7 }, { width, height, media });
      await look("in a new town", 25);
    }
  }
});
assert.deepEqual(faults, []);
