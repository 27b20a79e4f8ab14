#!/usr/bin/env node
// Asks the built page for a context menu, in the middle of drumming and everywhere else. A page
// test can't hold two buttons or see a menu, so this drives Chromium itself.
import assert from "node:assert/strict";
import {
  beforeEachPage, close, inPage, openStall, openTab, pieces, send, wait,
} from "./support/chromium.mjs";

// What became of each menu that has been asked for since the last call.
const menus = () =>
  inPage(`menus.splice(0).map((event) => event.defaultPrevented ? "refused" : "opened")`);

let held = 0;
async function mouse(type, button, at) {
  held ^= { left: 1, right: 2 }[button];
  await send("Input.dispatchMouseEvent", { type, button, buttons: held, clickCount: 1, ...at });
}

const press = (button, at) => mouse("mousePressed", button, at);
const release = (button, at) => mouse("mouseReleased", button, at);

async function pressMenuKey() {
  for (const type of ["rawKeyDown", "keyUp"]) {
    await send("Input.dispatchKeyEvent", { type, key: "ContextMenu", windowsVirtualKeyCode: 93 });
  }
}

// The ticket is brought up to date every 30 ticks, and the second scraper is 12 behind.
async function isChopping() {
  await wait(60);
  const before = await pieces();
  await wait(90);
  return (await pieces()) > before;
}

// ## The checks

try {
  await openTab();
  await beforeEachPage(`
    window.menus = [];
    addEventListener("contextmenu", (event) => menus.push(event), true);`);
  const roti = { x: 480 + 155, y: 270 };
  for (const order of [["left", "right"], ["right", "left"]]) {
    await openStall();
    await press("left", roti);
    assert(await isChopping(), "holding the button should drum");

    await press("right", roti);
    for (const button of order) await release(button, roti);
    assert.deepEqual(await menus(), ["refused"], "the right button, while drumming");
    assert(!(await isChopping()), `drumming should stop once ${order.join(" and ")} are let go`);
  }

  // The picture fills the window, so the text and the controls are over it too.
  await openStall();
  await pressMenuKey();
  assert.deepEqual(await menus(), ["refused"], "the menu key, with nothing focused");
  const middles = await inPage(`[...document.querySelectorAll("h1, .hint, .ticket, button")]
    .map((element) => element.getBoundingClientRect())
    .map((box) => ({ x: box.x + box.width / 2, y: box.y + box.height / 2 }))`);
  for (const at of middles) {
    await press("right", at);
    await release("right", at);
    assert.deepEqual(await menus(), ["refused"], `the right button, at ${at.x}, ${at.y}`);
  }

  await inPage(`document.querySelector("button").focus()`);
  await pressMenuKey();
  assert.deepEqual(await menus(), ["refused"], "the menu key, on a button");
} finally {
  await close();
}
