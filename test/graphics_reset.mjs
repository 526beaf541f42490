#!/usr/bin/env node
// Restarts the browser's graphics process, which wipes every canvas.
import assert from "node:assert/strict";
import { until, withTab } from "./lib/chromium.mjs";

const pictures = `[...document.querySelectorAll("canvas")].map(canvas => canvas.toDataURL())`;

async function expectRedrawn({ browser, read }) {
  await read(`new Promise(done => requestAnimationFrame(() => requestAnimationFrame(done)))`);
  const before = await read(pictures);
  assert.equal(new Set(before).size, 3);
  await read(`window.restored = new Set(); addEventListener("contextrestored", it => restored.add(it.target), true)`);
  await browser("Browser.crashGpuProcess");
  await until("the browser has restored the canvases", () => read(`restored.size === ${before.length}`));
  await until("they look as they did", async () => String(await read(pictures)) === String(before));
}

const click = (tab, selector) => tab.read(`document.querySelector("${selector}").click()`);

await withTab(async (tab) => {
  await tab.visit("/");
  await click(tab, "[aria-label='Start on 1']");
  await expectRedrawn(tab);

  // Again, with the page painting while its canvases are lost.
  await tab.read(`addEventListener("contextlost", async () => {
    for (const beat of [2, 1]) {
      document.querySelector("[aria-label='Start on " + beat + "']").click();
      await new Promise(done => setTimeout(done));
    }
  }, { capture: true, once: true })`);
  await expectRedrawn(tab);
});

await withTab(async (tab) => {
  await tab.visit("/");
  for (const [at, beat] of [1, 4, 5, 0, 3, 4].entries()) {
    await click(tab, `#junction-${at}`);
    await click(tab, `[aria-label='Start on ${beat}']`);
  }

  await until("the traffic has run a little", () => tab.read(`document.querySelector("input")?.value > 1`));
  await click(tab, ".finale button");
  await expectRedrawn(tab);
});
