#!/usr/bin/env node
// Asks the built page for a context menu, in the middle of drumming and everywhere else. A page
// test can't hold two buttons or see a menu, so this drives Chromium itself.
import assert from "node:assert/strict";
import { spawn } from "node:child_process";
import { once } from "node:events";
import { mkdtempSync, readFile, rmSync } from "node:fs";
import { createServer } from "node:http";
import { tmpdir } from "node:os";
import { extname, join } from "node:path";

const { SITE, CHROME, CHROME_PATH } = process.env;

// ## The site and the browser

const types = { ".html": "text/html", ".js": "text/javascript", ".css": "text/css" };
const server = createServer((request, response) => {
  const { pathname } = new URL(request.url, "http://localhost");
  const file = join(SITE, pathname === "/" ? "index.html" : pathname);
  readFile(file, (error, bytes) => {
    response.writeHead(error ? 404 : 200, { "content-type": types[extname(file)] ?? "text/plain" });
    response.end(bytes);
  });
}).listen(0, "127.0.0.1");
await once(server, "listening");

const profile = mkdtempSync(join(tmpdir(), "kottu-"));
const flags = [
  "--headless", "--no-sandbox", "--remote-debugging-pipe", `--user-data-dir=${profile}`,
  "--enable-unsafe-webgpu", "--use-webgpu-adapter=swiftshader", "--enable-unsafe-swiftshader",
  "--enable-features=Vulkan", "--use-vulkan=swiftshader", "--use-angle=swiftshader",
];
const browser = spawn(CHROME ?? CHROME_PATH ?? "chromium", flags, {
  stdio: ["ignore", "ignore", "ignore", "pipe", "pipe"],
  timeout: 240_000,
});
const closed = once(browser, "close");

// Chromium's messages each end in a zero byte.
const waiting = new Map();
let unread = "", lastId = 0, sessionId;
browser.stdio[4].setEncoding("utf8").on("data", (text) => {
  const messages = (unread + text).split("\0");
  unread = messages.pop();
  for (const reply of messages.map((json) => JSON.parse(json))) waiting.get(reply.id)?.(reply);
});

async function send(method, params = {}) {
  const id = ++lastId;
  browser.stdio[3].write(JSON.stringify({ id, method, params, sessionId }) + "\0");
  const reply = await Promise.race([new Promise((resolve) => waiting.set(id, resolve)), closed]);
  assert(reply.result, `${method}: ${reply.error?.message ?? "Chromium has stopped"}`);
  return reply.result;
}

async function inPage(expression) {
  const options = { awaitPromise: true, returnByValue: true };
  const reply = await send("Runtime.evaluate", { expression, ...options });
  assert.equal(reply.exceptionDetails, undefined);
  return reply.result.value;
}

// ## The stall

// This window shows one millimeter in each pixel. Drawing in software is slow, so it's turned off.
async function openTab() {
  const { targetId } = await send("Target.createTarget", { url: "about:blank" });
  ({ sessionId } = await send("Target.attachToTarget", { targetId, flatten: true }));
  const screen = { width: 960, height: 540, deviceScaleFactor: 1, mobile: false };
  await send("Emulation.setDeviceMetricsOverride", screen);
  await send("Page.enable");
  await send("Page.addScriptToEvaluateOnNewDocument", {
    source: `
      GPUQueue.prototype.submit = () => {};
      window.menus = [];
      addEventListener("contextmenu", (event) => menus.push(event), true);`,
  });
}

async function openStall() {
  await send("Page.navigate", { url: `http://127.0.0.1:${server.address().port}/` });
  while (!(await pieces())) await wait(1);
}

// The game goes by frames, so a slow machine only makes this take longer.
const wait = (frames) => inPage(`(async () => {
  for (let k = 0; k < ${frames}; k++) await new Promise(requestAnimationFrame);
})()`);

const pieces = () => inPage(`Number(document.body?.innerText.match(/(\\d+) pieces/)?.[1] ?? 0)`);

// What became of each menu that has been asked for since the last call.
const menus = () =>
  inPage(`menus.splice(0).map((event) => event.defaultPrevented ? "refused" : "opened")`);

let held = 0;
async function mouse(type, button, at) {
  held ^= { left: 1, right: 2 }[button];
  await send("Input.dispatchMouseEvent", { type, button, buttons: held, clickCount: 1, ...at });
}

const press = (button, at) => mouse("mousePressed", button, at);
const release = (button, at) => mouse("mouseReleased", button, at);

async function pressMenuKey() {
  for (const type of ["rawKeyDown", "keyUp"]) {
    await send("Input.dispatchKeyEvent", { type, key: "ContextMenu", windowsVirtualKeyCode: 93 });
  }
}

// The ticket is brought up to date every 30 ticks, and the second scraper is 12 behind.
async function isChopping() {
  await wait(60);
  const before = await pieces();
  await wait(90);
  return (await pieces()) > before;
}

// ## The checks

try {
  await openTab();
  const roti = { x: 480 + 155, y: 270 };
  for (const order of [["left", "right"], ["right", "left"]]) {
    await openStall();
    await press("left", roti);
    assert(await isChopping(), "holding the button should drum");

    await press("right", roti);
    for (const button of order) await release(button, roti);
    assert.deepEqual(await menus(), ["refused"], "the right button, while drumming");
    assert(!(await isChopping()), `drumming should stop once ${order.join(" and ")} are let go`);
  }

  // The picture fills the window, so the text and the controls are over it too.
  await openStall();
  await pressMenuKey();
  assert.deepEqual(await menus(), ["refused"], "the menu key, with nothing focused");
  const middles = await inPage(`[...document.querySelectorAll("h1, .hint, .ticket, button")]
    .map((element) => element.getBoundingClientRect())
    .map((box) => ({ x: box.x + box.width / 2, y: box.y + box.height / 2 }))`);
  for (const at of middles) {
    await press("right", at);
    await release("right", at);
    assert.deepEqual(await menus(), ["refused"], `the right button, at ${at.x}, ${at.y}`);
  }

  await inPage(`document.querySelector("button").focus()`);
  await pressMenuKey();
  assert.deepEqual(await menus(), ["refused"], "the menu key, on a button");
} finally {
  browser.kill();
  await closed;
  server.close();
  rmSync(profile, { recursive: true, force: true, maxRetries: 5 });
}
