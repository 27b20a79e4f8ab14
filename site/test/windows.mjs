#!/usr/bin/env node
// Measures the built page in a grid of windows, from the smallest that the README says will fit. A
// page test can't read a size of type, and would take too long over so many.
import assert from "node:assert/strict";
import { readFileSync } from "node:fs";
import { close, inPage, openStall, openTab, resize, send, wait } from "./support/chromium.mjs";

const widths = [320, 341, 360, 375, 414, 454, 500, 540, 568, 600, 667, 720, 802, 900, 1100];
const heights = [270, 293, 331, 360, 375, 400, 430, 454, 500, 568, 621, 667, 740, 900];
const windows = widths
  .flatMap((width) => heights.map((height) => [width, height]))
  .filter(([width, height]) => width >= 568 || height >= 454);

// The words in each row of one of the page's own tables.
function wordsOf(table) {
  const source = readFileSync(new URL("../src/page/hints.stet", import.meta.url), "utf8");
  const [, rows] = source.match(new RegExp(`^pub table ${table} .*\\{\\n([^]*?)\\n\\}`, "m"));
  return rows.split("\n").map((row) => JSON.parse(row.slice(row.indexOf("|") + 1)));
}

const [advice, remarks] = [wordsOf("Advice"), wordsOf("Remark")];

// This runs in the page. layout.tests measures fewer windows, against the picture's own code.
function faultsWith(hints) {
  const [width, height] = [innerWidth, innerHeight];
  const mm = Math.max(Math.min(height / 540, width / 780), Math.min(height / 780, width / 620));
  const drawn = (name, x, y, across, down = across) => [name, new DOMRect(
    width / 2 + (x - across) * mm, height / 2 + (y - down) * mm, 2 * across * mm, 2 * down * mm,
  )];
  const all = (selector) => [...document.querySelectorAll(selector)];
  const nameOf = (element) =>
    element.ariaLabel ?? (element.matches(".hint") ? "the hint" : element.textContent);
  const measured = (element) => [nameOf(element), element.getBoundingClientRect()];
  const overlap = (a, b) =>
    Math.min(a.right, b.right) - Math.max(a.left, b.left) > 0.1 &&
    Math.min(a.bottom, b.bottom) - Math.max(a.top, b.top) > 0.1;
  const holds = (outer, inner) =>
    inner.left > outer.left - 0.5 && inner.right < outer.right + 0.5 &&
    inner.top > outer.top - 0.5 && inner.bottom < outer.bottom + 0.5;

  // Any saucer might get the whole dish.
  for (const label of all(".saucers li")) {
    label.firstChild.data = label.textContent.replace(/[0-9.]+/, "405.933");
  }

  // The clay bowl, whose radius is `bowl_radius` in draw/condiments.stet, and not just its gravy.
  const [bowlX, bowlY] = width < height ? [204, 272] : [368, 146];
  const bowl = drawn("the gravy bowl", bowlX, bowlY, 57);

  const labels = all(".saucers li").map(measured);
  const picture = labels.length > 0
    ? [drawn("the plate", -95, 0, 200), ...labels]
      .concat([0, 1, 2, 3].map((k) => drawn("a saucer", 215, k * 113 - 172, 46)))
    : [drawn("the griddle's rim", 0, 0, 299, 209), bowl];

  const faults = new Set();
  for (const button of all("button")) {
    const contents = document.createRange();
    contents.selectNodeContents(button);
    if (parseFloat(getComputedStyle(button).fontSize) < 10) faults.add("the buttons' type is tiny");
    if (!holds(button.getBoundingClientRect(), contents.getBoundingClientRect())) {
      faults.add(`${nameOf(button)} spills out of its button`);
    }
  }

  const words = [...document.querySelector(".hint").childNodes].find((node) => node.nodeName == "#text");
  const shown = words.data;
  if (!hints.includes(shown)) faults.add(`"${shown}" isn't in hints.stet`);
  for (words.data of hints) {
    const parts = all("button, .ticket, .hint, h1").filter((part) => part.checkVisibility()).map(measured);
    for (const [k, [name, box]] of parts.entries()) {
      if (!holds(new DOMRect(0, 0, width, height), box)) faults.add(`${name} is cut off`);
      for (const [other, otherBox] of [...parts.slice(0, k), ...picture]) {
        if (overlap(box, otherBox)) faults.add(`${name} overlaps ${other}`);
      }
    }
  }

  words.data = shown;
  return [...faults];
}

async function type(keys) {
  for (const key of keys) {
    for (const type of ["keyDown", "keyUp"]) await send("Input.dispatchKeyEvent", { type, key });
    await wait(2);
  }
}

try {
  await openTab();
  const faults = [];
  for (const device of ["a mouse", "a touch screen"]) {
    await send("Emulation.setTouchEmulationEnabled", { enabled: device === "a touch screen" });
    await resize(960, 540);
    await openStall();
    assert.equal(await inPage(`matchMedia("(pointer: coarse)").matches`), device !== "a mouse");

    // A click on the steel sends the cook away, or he'd serve the dish partway through.
    for (const type of ["mousePressed", "mouseReleased"]) {
      await send("Input.dispatchMouseEvent", { type, button: "left", x: 760, y: 460 });
    }
    await wait(2);

    // The second order has the longest name, and six ladles make the widest figures.
    for (const [keys, hints, button] of [
      ["pngggggg", [...advice, ...remarks], "Plate it"],
      ["p", remarks, "Next order"],
    ]) {
      await type(keys);
      assert.match(await inPage(`document.body.innerText`), new RegExp(`Vegetable[^]*${button}`));
      for (const [width, height] of windows) {
        await resize(width, height);
        const found = await inPage(`(${faultsWith})(${JSON.stringify(hints)})`);
        if (found.length > 0) faults.push(`${width} by ${height}, ${device}: ${found.join(", ")}`);
      }
    }
  }

  assert(faults.length === 0, `${faults.length} faults:\n${faults.join("\n")}`);
} finally {
  await close();
}
