#!/usr/bin/env node
// Times the result in buildings of 30 homes, whose readings are all far from usual. A page test's
// clock is simulated, so it can't.
import assert from "node:assert/strict";
import { home, inChromium, withProfile } from "./chromium.mjs";

// A meter here is its last reading, its usual use, and the digits that she enters.
const buildings = [
  { gap: "1.0", main: ["01000.0", "300", "013000"], flat: ["0100.0", "10", "01300"] },
  { gap: "1.0", main: ["01000.0", "300", "016000"], flat: ["079.8", "10", "0999"] },
  // Lowering almost any digit makes a home ordinary, so there are over half a million pairs of
  // slips to try. No likely single slip closes the gap, and tens of thousands of the pairs do.
  { gap: "999.9", main: ["00000.0", "999.9", "579970"], flat: ["8000.0", "999.9", "99999"] },
];

await withProfile((profile) =>
  inChromium(profile, async (tab) => {
    await tab.visit(home);
    for (const [number, { gap, main, flat }] of buildings.entries()) {
      const flats = Array.from({ length: 30 }, (_, i) => [`W${101 + i}`, ...flat]);
      const meters = [["Main", ...main], ...flats];
      const lines = meters.map((meter) => meter.slice(0, 3).join(", "));
      await tab.addBuilding(`${number}`.repeat(30), gap, lines);
      await tab.enter(main[2]);
      if (flat[2].length === 4) await tab.click("Keys");
      await tab.enter(...Array(29).fill(flat[2]));
      for (const key of flat[2]) await tab.click(key);

      const start = performance.now();
      await tab.click("Enter");
      await tab.sees("Recheck needed");
      const taken = Math.round(performance.now() - start);
      console.log(`building ${number}: ${taken} ms`);
      assert.ok(taken < 1000, `building ${number}'s result took ${taken} ms`);
      await tab.send("Runtime.evaluate", { expression: "history.back()" });
    }
  }),
);
