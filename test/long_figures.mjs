#!/usr/bin/env node
// The logbook has room for figures of five digits.
import assert from "node:assert/strict";
import { test } from "node:test";
import { withBrowser } from "./support/browser.mjs";
import { everyWidth, expectLegible, longestFigures, overwrite } from "./support/reading.mjs";

// This runs in the page.
function placesOfButtons() {
  return [...document.querySelectorAll(".figures button")]
    .map((button) => button.getBoundingClientRect().toJSON());
}

await withBrowser(async (openReef) => {
  // Hiding shrimp leaves a mark, which gives each figure a "was".
  const tab = await openReef(320, 800, { hasTouch: true });
  await tab.press("pl2t");
  await tab.wait(0.5);
  const buttons = await tab.run(placesOfButtons);
  await tab.run(overwrite, longestFigures);

  await test("long figures move no button, even where they wrap", async () => {
    assert.deepEqual(await tab.run(placesOfButtons), buttons);
  });

  await test("each keeps to its own row and column at every width", async () => {
    await expectLegible(tab, ".logbook", everyWidth);
  });
});
