#!/usr/bin/env node
// A page test's finger leaves no momentum, so this flicks the page for real and stops it on a strip.
import assert from "node:assert/strict";
import { setTimeout as sleep } from "node:timers/promises";
import { until, withTab } from "./lib/chromium.mjs";
import { place } from "./lib/ruler.mjs";

const shown = `[...document.querySelectorAll(".map button")].map(it => it.ariaDescription)
  .concat(document.querySelector(".keypad h2").textContent)`;

await withTab(async ({ send, read, visit }) => {
  const touch = (type, ...touchPoints) => send("Input.dispatchTouchEvent", { type, touchPoints });
  const tap = async (point) => {
    await touch("touchStart", point);
    await touch("touchEnd");
  };

  // Gives how far below the strip the touch landed, or nothing if the page wasn't coasting by then.
  async function flickAndStop(junction, lead) {
    await read(`localStorage.clear()`);
    await visit("/?district=market&puzzle=1");
    await read(`scrollTo(0, 0); document.querySelector("[aria-label='Junction F']").click()`);
    await sleep(300);
    await read(`{
      let movedAt = -Infinity;
      addEventListener("scroll", event => movedAt = event.timeStamp);
      addEventListener("pointerdown", event => {
        if (event.timeStamp - movedAt < 50) window.miss = event.clientY - ${place(junction, 4)}.y;
      });
    }`);

    await touch("touchStart", { x: 200, y: 520 });
    for (let step = 1; step <= 10; step++) {
      await sleep(16);
      touch("touchMove", { x: 200, y: 520 - 28 * step });
    }

    await touch("touchEnd");
    await sleep(100);
    const strip = await read(place(junction, 4));
    await tap({ x: strip.x, y: Math.min(strip.y - lead, 660) });
    await sleep(1000);
    return read("window.miss");
  }

  await send("Emulation.setDeviceMetricsOverride", { width: 390, height: 664, deviceScaleFactor: 1, mobile: true });
  await send("Emulation.setTouchEmulationEnabled", { enabled: true });
  await visit("/");
  for (const junction of ["D", "A"]) {
    // The strip is moving, so it may take a few tries to hit.
    let lead = 20, miss;
    for (let tries = 0; !(Math.abs(miss) < 15); tries++) {
      assert(tries < 40, `no touch landed on ${junction}'s strip while the page was coasting`);
      miss = await flickAndStop(junction, lead);
      if (miss === undefined) continue;
      lead += miss / 2;
      assert.deepEqual(await read(shown), [...Array(6).fill("Unknown"), "Junction F"]);
    }
  }

  await read(`document.querySelector("#diagram").scrollIntoView()`);
  await sleep(1000);
  await tap(await read(place("A", 4)));
  await until("the tap is taken", async () => (await read(shown))[0] !== "Unknown");
  assert.deepEqual(await read(shown), ["Starts on 1", ...Array(5).fill("Unknown"), "Junction A"]);
});
