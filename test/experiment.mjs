#!/usr/bin/env node
// The field guide's experiment ends with figures that can be read.
import assert from "node:assert/strict";
import { test } from "node:test";
import { withBrowser } from "./support/browser.mjs";
import { everyWidth, expectLegible } from "./support/reading.mjs";

const octopusesAte = ".figures tbody tr:first-child td:nth-child(4)";

function textOf(tab, selector) {
  return tab.run((wanted) => document.querySelector(wanted).textContent, selector);
}

function boxOf(tab, selector) {
  const measure = (wanted) => document.querySelector(wanted).getBoundingClientRect().toJSON();
  return tab.run(measure, selector);
}

async function click(tab, label) {
  await tab.run((wanted) => document.querySelector(`[aria-label="${wanted}"]`).click(), label);
  await tab.wait(0.25);
}

// The reef opens at 0:20, and runs three times as fast here. It's left paused.
async function experiment(tab) {
  await tab.press("lf");
  await tab.wait(20.25);
  await click(tab, "Take all out: Sergeants");
  assert.equal(await textOf(tab, ".marks b"), "1:20");
  for (let seconds = 0; !(await textOf(tab, `${octopusesAte} .now`)).includes(","); seconds++) {
    assert.ok(seconds < 200, "the octopuses' Ate never reaches 1,000");
    await tab.wait(1);
  }

  await tab.press("p");
  await click(tab, "Put back: Sergeants");
}

await withBrowser(async (openReef) => {
  const tab = await openReef(412, 800, { hasTouch: true });
  await experiment(tab);

  await test("on a phone 412 wide, the \"was\" of the octopuses' Ate is in their row", async () => {
    assert.match(await textOf(tab, `${octopusesAte} .before`), /^was 1,0\d\d$/);
    const was = await boxOf(tab, `${octopusesAte} .before`);
    const row = await boxOf(tab, ".figures tbody tr:first-child");
    const goatfish = await boxOf(tab, ".figures tbody tr:nth-child(2) td:nth-child(4) .now");
    assert.ok(was.bottom <= row.bottom && was.bottom <= goatfish.top);
  });

  await test("each figure keeps to its own row and column at every width", async () => {
    await expectLegible(tab, ".logbook", everyWidth);
  });
});
