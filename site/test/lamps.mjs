#!/usr/bin/env node
// Follows one lamp's color through a correction. A page test can't see colors.
import { home, inChromium, withProfile } from "./chromium.mjs";

const colors = { amber: "rgb(255, 189, 92)", green: "rgb(123, 240, 162)" };

function glows(tab, lamp, color) {
  const check = ([label, rgb]) => {
    const bulb = document.querySelector(`[aria-label="${label}"] i`);
    return bulb !== null && getComputedStyle(bulb).backgroundColor === rgb;
  };
  return tab.until(`"${lamp}" to be ${color}`, check, [lamp, colors[color]]);
}

await withProfile((profile) =>
  inChromium(profile, async (tab) => {
    await tab.visit(`${home}?building=alder`);
    await tab.enter("128759", "04657", "13304", "08397", "20869");
    await glows(tab, "1B, unusual", "amber");
    await tab.click("Recheck 1B → Main");
    await tab.enter("13034");
    await glows(tab, "1B, corrected", "amber");
    await tab.click("Recheck 1B");
    await tab.enter("13034");
    await glows(tab, "1B, confirmed", "green");
  }),
);
