#!/usr/bin/env node
// The panels' figures can be read, even where scroll bars take up room.
import assert from "node:assert/strict";
import { test } from "node:test";
import { withBrowser } from "./support/browser.mjs";
import { expectLegible, longestFigures, overwrite } from "./support/reading.mjs";

// The smallest windows that the page fits, those on each side of where its layout changes, and a
// scattering of others.
const windows = [320, 360, 412, 567, 568, 640, 704, 705, 800, 1280]
  .flatMap((width) => [260, 280, 375, 480, 481, 568, 625, 900].map((height) => [width, height]))
  .concat(Array.from({ length: 40 }, (_, k) => [320 + (k * 277) % 700, 260 + (k * 163) % 600]))
  .filter(([width, height]) => width >= 568 || height >= 568);

// How the last column of the party's table looks. This runs in the page.
function lookAtTook() {
  const panel = document.querySelector(".party"), table = panel.querySelector(".memory");
  const edge = table.getBoundingClientRect().x + table.clientWidth + 0.5;
  const isWhole = (element) => element.getBoundingClientRect().right <= edge;
  const barOf = (box) => box.offsetWidth - box.clientWidth - 2 * box.clientLeft;
  const heading = panel.querySelector("th:last-child span"), badge = panel.querySelector(".owing");
  const boxes = [panel, table];
  return {
    fish: panel.querySelectorAll(".fish").length,
    barWidth: Math.max(...boxes.map(barOf)),
    heading: isWhole(heading) && heading.textContent,
    freeloader: isWhole(badge) && badge.closest("tr").querySelector("b").textContent,
    scrollsSideways: boxes.some((box) => box.scrollWidth > box.clientWidth),
  };
}

await withBrowser(async (openReef) => {
  const whole = { heading: "Took", freeloader: "Duku", scrollsSideways: false };

  await test("Took is whole in a party of 14, beside a scroll bar", async () => {
    const tab = await openReef(1366, 625);
    await tab.press(`p6${"t".repeat(20)}p`);
    await tab.wait(4);
    assert.deepEqual(await tab.run(lookAtTook), { ...whole, fish: 14, barWidth: 15 });
  });

  await test("Took is whole as the page opens in a short window", async () => {
    const tab = await openReef(1280, 450);
    assert.deepEqual(await tab.run(lookAtTook), { ...whole, fish: 4, barWidth: 15 });
  });

  await test("Took is whole as the page opens on a narrow phone", async () => {
    const tab = await openReef(320, 640, { hasTouch: true });
    assert.deepEqual(await tab.run(lookAtTook), { ...whole, fish: 4, barWidth: 0 });
  });

  for (const hasTouch of [false, true]) {
    const device = hasTouch ? "on a touch screen" : "beside scroll bars";

    await test(`in any window, a crowded party's figures can be read ${device}`, async () => {
      const tab = await openReef(1366, 625, { hasTouch });
      await tab.press(`p6${"t".repeat(20)}p`);
      await tab.wait(4);
      await tab.press("p");
      await tab.wait(0.5);
      await expectLegible(tab, ".party", windows);

      await tab.run(overwrite, {
        ".fish b": "Momba",
        ".fish small": "freeloading",
        ".memory td:nth-child(2)": "100",
        ".memory td:nth-child(3), .memory td:nth-child(4) span": "12345",
      });
      await expectLegible(tab, ".party", windows);
    });

    await test(`in any window, the logbook's rows can be read and used ${device}`, async () => {
      const tab = await openReef(1366, 625, { hasTouch });
      await tab.press("pl2t");
      await tab.wait(0.5);
      await expectLegible(tab, ".logbook", windows);

      await tab.run(overwrite, longestFigures);
      await expectLegible(tab, ".logbook", windows);
    });
  }
});
