#!/usr/bin/env node
// Loads the built site once, stops its server, and finishes a building in a newly started browser.
// A page test can't do that, since it has no service worker.
import assert from "node:assert/strict";
import { home, inChromium, stopServer, withProfile } from "./chromium.mjs";

await withProfile(async (profile) => {
  await inChromium(profile, async (tab) => {
    await tab.visit(`${home}?building=alder`);
    await tab.enter("128759", "04657");
    await tab.sees("26.9 m³");
    await tab.waitForOfflineCopy();
  });

  stopServer();
  await assert.rejects(fetch(home));

  await inChromium(profile, async (tab) => {
    await tab.visit(home);
    await tab.sees("2 of 5");
    await tab.visit(`${home}?building=heron`);
    await tab.sees("Last 40211.8");
    await tab.visit(`${home}?building=alder`);
    await tab.enter("13304", "08397", "20869");
    await tab.click("Recheck 1B → Main");
    await tab.enter("13034");
    await tab.click("Recheck 1B");
    await tab.enter("13034");
    await tab.click("Leave the building");
    await tab.sees("Balanced gap 0.4 m³");
  });
});
