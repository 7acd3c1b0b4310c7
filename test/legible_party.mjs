#!/usr/bin/env node
// The figures in the party's panel can be read, even where scroll bars take up room.
import assert from "node:assert/strict";
import { test } from "node:test";
import { withBrowser } from "./support/browser.mjs";
import { expectLegible, overwrite, windows } from "./support/reading.mjs";

// How the last column of the party's table looks. This runs in the page.
function lookAtTook() {
  const panel = document.querySelector(".party"), table = panel.querySelector(".memory");
  const edge = table.getBoundingClientRect().x + table.clientWidth + 0.5;
  const isWhole = (element) => element.getBoundingClientRect().right <= edge;
  const barOf = (box) => box.offsetWidth - box.clientWidth - 2 * box.clientLeft;
  const heading = panel.querySelector("th:last-child span"), badge = panel.querySelector(".owing");
  const boxes = [panel, table];
  return {
    fish: panel.querySelectorAll(".fish").length,
    barWidth: Math.max(...boxes.map(barOf)),
    heading: isWhole(heading) && heading.textContent,
    freeloader: isWhole(badge) && badge.closest("tr").querySelector("b").textContent,
    scrollsSideways: boxes.some((box) => box.scrollWidth > box.clientWidth),
  };
}

await withBrowser(async (openReef) => {
  const whole = { heading: "Took", freeloader: "Duku", scrollsSideways: false };

  await test("Took is whole in a party of 14, beside a scroll bar", async () => {
    const tab = await openReef(1366, 625);
    await tab.press(`p6${"t".repeat(20)}p`);
    await tab.wait(4);
    assert.deepEqual(await tab.run(lookAtTook), { ...whole, fish: 14, barWidth: 15 });
  });

  await test("Took is whole as the page opens in a short window", async () => {
    const tab = await openReef(1280, 450);
    assert.deepEqual(await tab.run(lookAtTook), { ...whole, fish: 4, barWidth: 15 });
  });

  await test("Took is whole as the page opens on a narrow phone", async () => {
    const tab = await openReef(320, 640, { hasTouch: true });
    assert.deepEqual(await tab.run(lookAtTook), { ...whole, fish: 4, barWidth: 0 });
  });

  for (const hasTouch of [false, true]) {
    const device = hasTouch ? "on a touch screen" : "beside scroll bars";

    await test(`in any window, a crowded party's figures can be read ${device}`, async () => {
      const tab = await openReef(1366, 625, { hasTouch });
      await tab.press(`p6${"t".repeat(20)}p`);
      await tab.wait(4);
      await tab.press("p");
      await tab.wait(0.5);
      await expectLegible(tab, ".party", windows);

      await tab.run(overwrite, {
        ".fish b": "Momba",
        ".fish small": "freeloading",
        ".memory td:nth-child(2)": "100",
        ".memory td:nth-child(3), .memory td:nth-child(4) span": "12345",
      });
      await expectLegible(tab, ".party", windows);
    });
  }
});
