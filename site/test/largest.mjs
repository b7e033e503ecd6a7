#!/usr/bin/env node
// Times the result in buildings of 30 homes, whose readings are all far from usual. A page test's
// clock is simulated, so it can't.
import assert from "node:assert/strict";
import { home, inChromium, withProfile } from "./chromium.mjs";

// A meter here is its last reading, its usual use, and the digits that she enters.
const buildings = [
  { gap: "1.0", main: ["01000.0", "300", "013000"], flat: ["0100.0", "10", "01300"] },
  { gap: "1.0", main: ["01000.0", "300", "016000"], flat: ["079.8", "10", "0999"] },
  // Lowering almost any digit makes a home ordinary, so there are over half a million pairs of
  // slips to try. No likely single slip closes the gap, and tens of thousands of the pairs do.
  { gap: "999.9", main: ["00000.0", "999.9", "579970"], flat: ["8000.0", "999.9", "99999"] },
  // This is the same, but every meter has a fitter's tag, and each old one rolled over.
  {
    gap: "999.9",
    main: ["99999.9", "999.9", "579970", ["00000.0", "00000.0"]],
    flat: ["999.9", "999.9", "99999", ["000.0", "8000.0"]],
  },
];

await withProfile((profile) =>
  inChromium(profile, async (tab) => {
    await tab.visit(home);
    for (const [number, { gap, main, flat }] of buildings.entries()) {
      const flats = Array.from({ length: 30 }, (_, i) => [`W${101 + i}`, ...flat]);
      const meters = [["Main", ...main], ...flats];
      const lines = meters.map((meter) => meter.slice(0, 3).join(", "));
      await tab.addBuilding(`${number}`.repeat(30), gap, lines);
      if (main[3]) await tab.giveNewMeter(...main[3]);
      await tab.enter(main[2]);
      if (flat[2].length === 4) await tab.click("Keys");
      for (let left = 30; left > 0; left--) {
        if (flat[3]) await tab.giveNewMeter(...flat[3]);
        for (const key of flat[2]) await tab.click(key);
        if (left > 1) await tab.click("Enter");
      }

      const start = performance.now();
      await tab.click("Enter");
      await tab.sees("Recheck needed");
      const taken = Math.round(performance.now() - start);
      console.log(`building ${number}: ${taken} ms`);
      assert.ok(taken < 1000, `building ${number}'s result took ${taken} ms`);
      await tab.send("Runtime.evaluate", { expression: "history.back()" });
    }
  }),
);
