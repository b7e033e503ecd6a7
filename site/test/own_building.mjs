#!/usr/bin/env node
// With no server, adds a building, closes a month and replaces a meter. Then kills the browser, and
// finds it all kept.
import { home, inChromium, stopServer, withProfile } from "./chromium.mjs";

const meters = ["Main, 01000.0, 30.0", "1A, 0100.0, 10.0", "1B, 995.0, 8.2", "2A, 0300.0, 12.0"];

async function closeFirstMonth(tab) {
  await tab.visit(home);
  await tab.addBuilding("Mill Yard", "1.0", meters);
  await tab.enter("010310", "01110");
  await tab.click("Locked");
  await tab.enter("03115");
  await tab.click("Close the month");
  await tab.click("Yes, close it");
  await tab.enter("010610");
  await tab.giveNewMeter("0117.0", "0000.5");
  await tab.enter("00045");
  await tab.sees("≈ 8.2 already charged");
  await tab.waitForSaves();
  return (await tab.send("Runtime.evaluate", { expression: "location.href" })).result.value;
}

await withProfile(async (profile) => {
  await inChromium(profile, async (tab) => {
    await tab.visit(home);
    await tab.waitForOfflineCopy();
  });

  stopServer();
  const address = await inChromium(profile, closeFirstMonth, { isKilled: true });
  await inChromium(profile, async (tab) => {
    await tab.visit(address);
    await tab.sees("≈ 8.2 already charged");
    await tab.click("Undo");
    await tab.sees("New at 0000.5, old one used 6.0 m³");
    await tab.click("Undo");
    await tab.sees("Last 0111.0");
    await tab.waitForSaves();
    await tab.visit(home);
    await tab.click("Reports");
    await tab.sees("Homes ≈ 30.7 + gap ≈ 0.3 = main 31.0 m³");
  });
});
