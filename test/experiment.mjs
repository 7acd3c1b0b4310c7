#!/usr/bin/env node
// The field guide's experiment ends with figures that can be read, however long they are.
import assert from "node:assert/strict";
import { test } from "node:test";
import { withBrowser } from "./support/browser.mjs";
import { expectLegible, longestFigures, overwrite } from "./support/reading.mjs";

const everyWidth = Array.from({ length: 961 }, (_, k) => [320 + k, 800]);
const octopusesAte = ".figures tbody tr:first-child td:nth-child(4)";

function textOf(tab, selector) {
  return tab.run((wanted) => document.querySelector(wanted).textContent, selector);
}

function boxOf(tab, selector) {
  return tab.run((wanted) => document.querySelector(wanted).getBoundingClientRect().toJSON(), selector);
}

async function click(tab, label) {
  await tab.run((wanted) => document.querySelector(`[aria-label="${wanted}"]`).click(), label);
  await tab.wait(0.25);
}

// The reef opens at 0:20, and runs three times as fast here. It's left paused.
async function experiment(tab) {
  await tab.press("lf");
  await tab.wait(20.25);
  await click(tab, "Take all out: Sergeants");
  assert.equal(await textOf(tab, ".marks b"), "1:20");
  for (let seconds = 0; !(await textOf(tab, `${octopusesAte} .now`)).includes(","); seconds++) {
    assert.ok(seconds < 200, "the octopuses' Ate never reaches 1,000");
    await tab.wait(1);
  }

  await tab.press("p");
  await click(tab, "Put back: Sergeants");
}

await withBrowser(async (openReef) => {
  const tab = await openReef(412, 800, { hasTouch: true });
  await experiment(tab);

  await test("on a phone 412 wide, what the octopuses' Ate was stays in their own row", async () => {
    assert.match(await textOf(tab, `${octopusesAte} .before`), /^was 1,0\d\d$/);
    const was = await boxOf(tab, `${octopusesAte} .before`);
    const row = await boxOf(tab, ".figures tbody tr:first-child");
    const goatfish = await boxOf(tab, ".figures tbody tr:nth-child(2) td:nth-child(4) .now");
    assert.ok(was.bottom <= row.bottom && was.bottom <= goatfish.top);
  });

  await test("each figure keeps to its own row and column at every width", async () => {
    await expectLegible(tab, ".logbook", everyWidth);
  });

  await test("so do figures of five digits, which move no button", async () => {
    await tab.resize(412, 800);
    const button = await boxOf(tab, "[aria-label='Put back: Sergeants']");
    await tab.run(overwrite, longestFigures);
    assert.deepEqual(await boxOf(tab, "[aria-label='Put back: Sergeants']"), button);
    await expectLegible(tab, ".logbook", everyWidth);
  });
});
