#!/usr/bin/env node
// Kills the browser in the middle of a building, as a phone may, and finds the readings still there.
import { home, inChromium, withProfile } from "./chromium.mjs";

async function readThreeMeters(tab) {
  await tab.visit(`${home}?building=alder`);
  await tab.enter("128759", "04657", "13034");
  await tab.sees("15.3 m³");
  await tab.waitForSaves();
}

await withProfile(async (profile) => {
  await inChromium(profile, readThreeMeters, { isKilled: true });
  await inChromium(profile, async (tab) => {
    await tab.visit(`${home}?building=alder`);
    await tab.sees("15.3 m³");
    await tab.click("Undo");
    await tab.sees("26.9 m³");
  });
});
