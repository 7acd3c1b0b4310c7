#!/usr/bin/env node
// The logbook's figures can be read, even where scroll bars take up room.
import { test } from "node:test";
import { withBrowser } from "./support/browser.mjs";
import { expectLegible, longestFigures, overwrite, windows } from "./support/reading.mjs";

await withBrowser(async (openReef) => {
  for (const hasTouch of [false, true]) {
    const device = hasTouch ? "on a touch screen" : "beside scroll bars";

    await test(`in any window, the logbook's rows can be read and used ${device}`, async () => {
      const tab = await openReef(1366, 625, { hasTouch });
      await tab.press("pl2t");
      await tab.wait(0.5);
      await expectLegible(tab, ".logbook", windows);

      await tab.run(overwrite, longestFigures);
      await expectLegible(tab, ".logbook", windows);
    });
  }
});
