#!/usr/bin/env node
// Leaves the page alone, and waits for it to stop drawing. A page test can't see animations.
import { home, inChromium, withProfile } from "./chromium.mjs";

function comesToRest(tab, screen) {
  return tab.until(`${screen} to come to rest`, () => document.getAnimations().length === 0);
}

await withProfile((profile) =>
  inChromium(profile, async (tab) => {
    await tab.visit(home);
    await tab.sees("To read");
    await comesToRest(tab, "the street");
  }),
);
