// Checks that what a panel says can be read.
import assert from "node:assert/strict";
import { readFileSync } from "node:fs";

const sizesFile = new URL("../../site/src/window_sizes.txt", import.meta.url);

export const windows = readFileSync(sizesFile, "utf8")
  .replace(/^#.*/gm, "")
  .match(/\d+x\d+/g)
  .map((size) => size.split("x").map(Number));

export const everyWidth = Array.from({ length: 961 }, (_, k) => [320 + k, 800]);

// What the logbook might say after hours on a crowded reef.
export const longestFigures = {
  ".now": "12,345",
  ".now + .before": "was 12,345",
  ".figures tr:has(button) td:is(:nth-child(2), :nth-child(3))": "1,998",
  ".chart .times text": "600:00",
};

export async function expectLegible(tab, panel, sizes) {
  const found = [];
  for (const [width, height] of sizes) {
    await tab.resize(width, height);
    const faults = await tab.run(faultsIn, panel);
    if (faults.length > 0) found.push(`${width} by ${height}: ${faults.slice(0, 4).join(", ")}`);
  }

  const report = [`${found.length} of ${sizes.length} fail.`, ...found.slice(0, 12)];
  assert.ok(found.length === 0, report.join("\n"));
}

// Writes over the text of whatever matches each selector, since a real reef would take hours to
// reach such figures. This runs in the page.
export function overwrite(texts) {
  for (const [selector, text] of Object.entries(texts)) {
    const elements = document.querySelectorAll(selector);
    if (elements.length === 0) throw Error(`nothing matches ${selector}`);
    for (const element of elements) element.textContent = text;
  }
}

// Reads a panel as a viewer would, and returns what gets in the way. This runs in the page.
//
// Each row of its table has to show whole, with its buttons and the headings, and so does
// everything else that has a figure. Only scrolling up and down is allowed.
function faultsIn(selector) {
  const panel = document.querySelector(selector), faults = [];
  const all = (wanted) => [...panel.querySelectorAll(wanted)];
  const boxOf = (thing) => thing.getBoundingClientRect();
  const scrollers = [panel, ...all("*")]
    .filter((one) => getComputedStyle(one).overflowY === "auto");

  const overlap = (a, b) =>
    Math.min(a.right, b.right) > Math.max(a.left, b.left) + 0.5 &&
    Math.min(a.bottom, b.bottom) > Math.max(a.top, b.top) + 0.5;
  const contains = (outer, inner) =>
    outer.left <= inner.left + 0.5 && inner.right <= outer.right + 0.5 &&
    outer.top <= inner.top + 0.5 && inner.bottom <= outer.bottom + 0.5;

  // A line's box is taller than its letters.
  const inkOf = ({ left, right, top, bottom, height }) =>
    ({ left, right, top: top + height / 8, bottom: bottom - height / 12 });

  function linesOf(element) {
    const lines = [], walker = document.createTreeWalker(element, NodeFilter.SHOW_TEXT);
    for (let node; (node = walker.nextNode()); ) {
      if (!node.data.trim() || node.parentElement.closest(".sr-only")) continue;
      const range = new Range();
      range.selectNodeContents(node);
      for (const box of range.getClientRects()) {
        lines.push({ text: node.data, box: inkOf(box), in: node.parentElement });
      }
    }

    return lines;
  }

  // Whether this element is on top at each corner of the box. The rest of its row or its chart is
  // see-through.
  function isInSight(box, element) {
    const group = element.closest("tr, svg");
    const isBeside = (other) => group?.contains(other) && !element.contains(other);
    const topAt = (x, y) => document.elementsFromPoint(x, y).find((one) => !isBeside(one));
    return [box.left + 1, box.right - 1].every((x) =>
      [box.top + 1, box.bottom - 1].every((y) => element.contains(topAt(x, y))));
  }

  function scrollTo(element) {
    for (const scroller of scrollers.filter((one) => one.contains(element)).reverse()) {
      const bottom = boxOf(scroller).top + scroller.clientTop + scroller.clientHeight;
      scroller.scrollTop += Math.ceil(boxOf(element).bottom - bottom);
    }
  }

  function read(element) {
    for (const line of linesOf(element)) {
      const home = line.in.closest("b, button, td, th, text") ?? element;
      const clipper = getComputedStyle(line.in).overflowX === "hidden" ? line.in : home;
      if (!contains(boxOf(home), line.box) || !contains(boxOf(clipper), line.box)) {
        faults.push(`"${line.text}" doesn't fit its place`);
      } else if (!isInSight(line.box, home)) {
        faults.push(`"${line.text}" is out of sight`);
      }
    }
  }

  const [headings, ...rows] = all("tr"), others = all(".shares li, .got-away, .chart g text");
  for (const scroller of scrollers) {
    scroller.scrollTop = 0;
    if (scroller.scrollWidth > scroller.clientWidth) faults.push("it scrolls sideways");
  }

  const lines = [headings, ...rows, ...others, ...all(".axis")].flatMap(linesOf);
  for (const [index, line] of lines.entries()) {
    const under = lines.slice(0, index).find((other) => overlap(line.box, other.box));
    if (under) faults.push(`"${line.text}" is drawn over "${under.text}"`);
  }

  const isOpaque = (element) => getComputedStyle(element).backgroundColor.startsWith("rgb(");
  const hidesRows = isOpaque(headings.parentElement) || [...headings.children].every(isOpaque);
  for (const row of rows) {
    scrollTo(row);
    read(headings);
    read(row);
    for (const button of row.querySelectorAll("button")) {
      const { left, right, top, bottom } = boxOf(button);

      // Its corners are round.
      if (!isInSight({ left: left + 4, right: right - 4, top, bottom }, button)) {
        faults.push(`the button "${button.textContent}" is out of sight`);
      }
    }

    const isUnder = rows.some((other) => overlap(boxOf(other), boxOf(headings.firstElementChild)));
    if (isUnder && !hidesRows) faults.push("rows show through the headings");
  }

  for (const element of others) {
    scrollTo(element);
    read(element);
  }

  return [...new Set(faults)];
}
