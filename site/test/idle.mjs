#!/usr/bin/env node
// Leaves each screen alone, and waits for it to stop drawing. A page test can't see animations.
import assert from "node:assert/strict";
import { readdir, readFile } from "node:fs/promises";
import { setTimeout as sleep } from "node:timers/promises";
import { home, inChromium, withProfile } from "./chromium.mjs";

// This covers the states that the steps below don't reach.
const source = new URL("../src/", import.meta.url);
const sheets = (await readdir(source, { recursive: true })).filter((name) => name.endsWith(".css"));
const endless = [];
for (const name of ["../style.css", ...sheets]) {
  if (/\binfinite\b/.test(await readFile(new URL(name, source), "utf8"))) endless.push(name);
}

assert.deepEqual(endless, [], `these animate forever: ${endless.join(", ")}`);

async function redraws(tab) {
  const { metrics } = await tab.send("Performance.getMetrics");
  return metrics.find(({ name }) => name === "RecalcStyleCount").value;
}

// Once its animations end, a screen has to go a whole second with nothing else restyling it.
async function comesToRest(tab, words) {
  await tab.sees(words);
  await tab.until(`rest at "${words}"`, () => document.getAnimations().length === 0);
  for (let tries = 0; tries < 10; tries++) {
    const before = await redraws(tab);
    await sleep(1000);
    if ((await redraws(tab)) === before) return;
  }

  assert.fail(`the page keeps drawing at "${words}"`);
}

await withProfile((profile) =>
  inChromium(profile, async (tab) => {
    // A wide window has the skyline beside every screen.
    const wide = { width: 1280, height: 800, deviceScaleFactor: 1, mobile: false };
    await tab.send("Emulation.setDeviceMetricsOverride", wide);
    await tab.send("Performance.enable");
    await tab.visit(home);
    await comesToRest(tab, "To read");
    await tab.visit(`${home}?building=foundry`);
    await comesToRest(tab, "Type all 5 digits");
    await tab.enter("61682");
    await tab.click("Rush the rest »");
    await comesToRest(tab, "Recheck needed");
    await tab.click("Recheck 2B → Main");
    await comesToRest(tab, "Read it afresh");
  }),
);
