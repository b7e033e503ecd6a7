#!/usr/bin/env node
// A tab whose save failed doesn't hear that another has closed the month, as if it had been frozen.
// Its next step still mustn't erase that. In a page test, a tab hears every save of a building.
import { home, inChromium, withProfile } from "./chromium.mjs";

const run = (tab, code) => tab.send("Runtime.evaluate", { expression: `(${code})()` });

await withProfile((profile) =>
  inChromium(profile, async (first, openTab) => {
    await first.visit(home);
    await first.addBuilding("Mill Yard", "1.0", ["Main, 01000.0, 10.0", "1A, 0100.0, 10.0"]);
    await first.enter("010100");
    await first.waitForSaves();
    await run(first, () => {
      window.put = IDBObjectStore.prototype.put;
      IDBObjectStore.prototype.put = () => {
        throw new DOMException("Storage is full.", "QuotaExceededError");
      };
    });
    await first.click("Locked");
    await first.sees("This browser can’t save.");
    await run(first, () => (IDBObjectStore.prototype.put = window.put));

    const second = await openTab();
    await second.visit((await run(first, () => location.href)).result.value);
    await second.sees("Month 1");

    // These are the ways in which one tab can tell another.
    await run(second, () => {
      BroadcastChannel.prototype.postMessage = () => {};
      Storage.prototype.setItem = () => {};
    });
    await second.enter("01101");
    await second.click("Close the month");
    await second.click("Yes, close it");
    await second.waitForSaves();

    await first.sees("was locked");
    await first.click("Undo");
    await first.sees("unsaved entries were dropped");
    await first.sees("Month 2");
    await first.waitForSaves();
    await second.visit(home);
    await second.click("Reports");
    await second.sees("1A: 0100.0 → 0110.1, 10.1 m³");
  }),
);
