#!/usr/bin/env node
// Kills the browser in the middle of a building, as a phone may, and finds the readings still there.
import { setTimeout as sleep } from "node:timers/promises";
import { home, inChromium, withProfile } from "./chromium.mjs";

// A read queues behind the writes that have begun, however slow the disk is.
async function haveWritesEnded() {
  for (const { name } of await indexedDB.databases()) {
    const opening = indexedDB.open(name);
    await new Promise((resolve) => (opening.onsuccess = resolve));
    for (const store of opening.result.objectStoreNames) {
      const reading = opening.result.transaction(store).objectStore(store).count();
      await new Promise((resolve) => (reading.onsuccess = resolve));
    }
  }

  return true;
}

async function readThreeMeters(tab) {
  await tab.visit(`${home}?building=alder`);
  await tab.enter("128759", "04657", "13034");
  await tab.sees("15.3 m³");
  await sleep(2000);
  await tab.until("the disk", haveWritesEnded);
}

await withProfile(async (profile) => {
  await inChromium(profile, readThreeMeters, { isKilled: true });
  await inChromium(profile, async (tab) => {
    await tab.visit(`${home}?building=alder`);
    await tab.sees("15.3 m³");
    await tab.click("Undo");
    await tab.sees("26.9 m³");
  });
});
