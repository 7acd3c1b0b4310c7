#!/usr/bin/env node
// The panels' figures can be read, even where scroll bars take up room.
import assert from "node:assert/strict";
import { test } from "node:test";
import { withBrowser } from "./support/browser.mjs";

// How the last column of the party's table looks. This runs in the page.
function lookAtTook() {
  const panel = document.querySelector(".party"), table = panel.querySelector(".memory");
  const isWhole = (element) =>
    element.getBoundingClientRect().right <= table.getBoundingClientRect().x + table.clientWidth + 0.5;
  const heading = panel.querySelector("th:last-child span"), badge = panel.querySelector(".owing");
  const boxes = [panel, table];
  return {
    fish: panel.querySelectorAll(".fish").length,
    barWidth: Math.max(...boxes.map((box) => box.offsetWidth - box.clientWidth - 2 * box.clientLeft)),
    heading: isWhole(heading) && heading.textContent,
    freeloader: isWhole(badge) && badge.closest("tr").querySelector("b").textContent,
    scrollsSideways: boxes.some((box) => box.scrollWidth > box.clientWidth),
  };
}

await withBrowser(async (openReef) => {
  const whole = { heading: "Took", freeloader: "Duku", scrollsSideways: false };

  await test("Took is whole in a party of 14, beside a scroll bar", async () => {
    const tab = await openReef(1366, 625);
    await tab.press(`p6${"t".repeat(20)}p`);
    await tab.wait(4);
    assert.deepEqual(await tab.run(lookAtTook), { ...whole, fish: 14, barWidth: 15 });
  });

  await test("Took is whole as the page opens in a short window", async () => {
    const tab = await openReef(1280, 450);
    assert.deepEqual(await tab.run(lookAtTook), { ...whole, fish: 4, barWidth: 15 });
  });

  await test("Took is whole as the page opens on a narrow phone", async () => {
    const tab = await openReef(320, 640, { hasTouch: true });
    assert.deepEqual(await tab.run(lookAtTook), { ...whole, fish: 4, barWidth: 0 });
  });
});
