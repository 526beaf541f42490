#!/usr/bin/env node
// Back may restore a page as it was left, without loading it. A page test's Back always loads it.
import assert from "node:assert/strict";
import { until, withTab } from "./lib/chromium.mjs";

await withTab(async ({ read, visit }) => {
  const number = () => read(`document.querySelector("#number")?.textContent`).catch(() => null);
  await visit("/?district=downtown&puzzle=77");
  await visit("/?district=midtown&puzzle=5&level=hard");
  await read(`history.back()`);
  await until("Back has opened Downtown 77", async () => (await number()) === "No. 77");
  await visit("/");
  assert.equal(await number(), "No. 77");
});
