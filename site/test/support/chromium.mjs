// Opens the built page in Chromium, for the scripts beside this folder.
import assert from "node:assert/strict";
import { spawn } from "node:child_process";
import { once } from "node:events";
import { mkdtempSync, readFile, rmSync } from "node:fs";
import { createServer } from "node:http";
import { tmpdir } from "node:os";
import { extname, join } from "node:path";

const { SITE, CHROME, CHROME_PATH } = process.env;

// ## The site and the browser

const types = { ".html": "text/html", ".js": "text/javascript", ".css": "text/css" };
const server = createServer((request, response) => {
  const { pathname } = new URL(request.url, "http://localhost");
  const file = join(SITE, pathname === "/" ? "index.html" : pathname);
  readFile(file, (error, bytes) => {
    response.writeHead(error ? 404 : 200, { "content-type": types[extname(file)] ?? "text/plain" });
    response.end(bytes);
  });
}).listen(0, "127.0.0.1");
await once(server, "listening");

const profile = mkdtempSync(join(tmpdir(), "kottu-"));
const flags = [
  "--headless", "--no-sandbox", "--remote-debugging-pipe", `--user-data-dir=${profile}`,
  "--enable-unsafe-webgpu", "--use-webgpu-adapter=swiftshader", "--enable-unsafe-swiftshader",
  "--enable-features=Vulkan", "--use-vulkan=swiftshader", "--use-angle=swiftshader",
];
const browser = spawn(CHROME ?? CHROME_PATH ?? "chromium", flags, {
  stdio: ["ignore", "ignore", "pipe", "pipe", "pipe"],
  timeout: 540_000,
});

// Chromium's helpers outlive it for a moment, and may still write to the profile. They all share its
// stderr, so with that as a pipe, "close" waits for the last of them.
browser.stderr.resume();
const closed = once(browser, "close");

// Chromium's messages each end in a zero byte.
const waiting = new Map();
let unread = "", lastId = 0, sessionId;
browser.stdio[4].setEncoding("utf8").on("data", (text) => {
  const messages = (unread + text).split("\0");
  unread = messages.pop();
  for (const reply of messages.map((json) => JSON.parse(json))) waiting.get(reply.id)?.(reply);
});

export async function send(method, params = {}) {
  const id = ++lastId;
  browser.stdio[3].write(JSON.stringify({ id, method, params, sessionId }) + "\0");
  const reply = await Promise.race([new Promise((resolve) => waiting.set(id, resolve)), closed]);
  assert(reply.result, `${method}: ${reply.error?.message ?? "Chromium has stopped"}`);
  return reply.result;
}

export async function inPage(expression) {
  const options = { awaitPromise: true, returnByValue: true };
  const reply = await send("Runtime.evaluate", { expression, ...options });
  assert.equal(reply.exceptionDetails, undefined);
  return reply.result.value;
}

export async function close() {
  browser.kill();
  await closed;
  server.close();
  rmSync(profile, { recursive: true, force: true, maxRetries: 5 });
}

// ## The stall

// This window shows one millimeter in each pixel. Drawing in software is slow, so it's turned off.
export async function openTab() {
  const { targetId } = await send("Target.createTarget", { url: "about:blank" });
  ({ sessionId } = await send("Target.attachToTarget", { targetId, flatten: true }));
  await resize(960, 540);
  await send("Page.enable");
  await beforeEachPage(`GPUQueue.prototype.submit = () => {};`);
}

export const resize = (width, height) =>
  send("Emulation.setDeviceMetricsOverride", { width, height, deviceScaleFactor: 1, mobile: false });

export const beforeEachPage = (source) => send("Page.addScriptToEvaluateOnNewDocument", { source });

export async function openStall() {
  await send("Page.navigate", { url: `http://127.0.0.1:${server.address().port}/` });
  while (!(await pieces())) await wait(1);
}

// The game goes by frames, so a slow machine only makes this take longer.
export const wait = (frames) => inPage(`(async () => {
  for (let k = 0; k < ${frames}; k++) await new Promise(requestAnimationFrame);
})()`);

export const pieces = () => inPage(`Number(document.body?.innerText.match(/(\\d+) pieces/)?.[1] ?? 0)`);
