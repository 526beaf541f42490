#!/usr/bin/env node
// A page test's mouse has no middle button, so this clicks a strip with it.
import assert from "node:assert/strict";
import { until, withTab } from "./lib/chromium.mjs";
import { place } from "./lib/ruler.mjs";

const shown = `[document.querySelector("#junction-0").ariaDescription, document.querySelector(".keypad h2").textContent]`;
const drawn = `new Promise(resolve => requestAnimationFrame(() => requestAnimationFrame(resolve)))`;

await withTab(async ({ send, read, visit }) => {
  async function clickStrip(button) {
    const point = await read(place("A", 4));
    for (const type of ["mousePressed", "mouseReleased"]) {
      await send("Input.dispatchMouseEvent", { type, button, clickCount: 1, ...point });
    }

    await read(drawn);
  }

  await send("Emulation.setDeviceMetricsOverride", { width: 1280, height: 800, deviceScaleFactor: 1, mobile: false });
  await visit("/");
  await read(`document.querySelector("[aria-label='Junction F']").click()`);
  await read(drawn);
  await clickStrip("middle");
  assert.deepEqual(await read(shown), ["Unknown", "Junction F"]);
  await clickStrip("left");
  await until("the left click is taken", async () => (await read(shown))[0] !== "Unknown");
  assert.deepEqual(await read(shown), ["Starts on 1", "Junction A"]);
});
