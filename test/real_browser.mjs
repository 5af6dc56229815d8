#!/usr/bin/env node
// What a page test's browser can't show: scroll bars that take up space, what's selected, and a pen.
// This drives the built site in Chromium, over its DevTools pipe.
import assert from "node:assert/strict";
import { spawn, spawnSync } from "node:child_process";
import { once } from "node:events";
import fs from "node:fs";
import http from "node:http";
import os from "node:os";
import path from "node:path";
import { setTimeout as sleep } from "node:timers/promises";

const { SITE, SKIP_FILE, CHROME, CHROME_PATH } = process.env;
const program = [CHROME, CHROME_PATH, "chromium", "chromium-browser", "google-chrome"]
  .find((name) => name && spawnSync(name, ["--version"]).status === 0);
if (!program) {
  fs.writeFileSync(SKIP_FILE, "Chromium wasn't found.");
  process.exit(0);
}

const types = { ".html": "text/html", ".js": "text/javascript", ".css": "text/css" };
const server = http.createServer((request, response) => {
  const file = path.join(SITE, request.url === "/" ? "index.html" : path.normalize(request.url));
  response.setHeader("content-type", types[path.extname(file)] ?? "image/svg+xml");
  fs.readFile(file, (error, bytes) => response.writeHead(error ? 404 : 200).end(bytes));
});
await once(server.listen(0, "127.0.0.1"), "listening");
const site = `http://127.0.0.1:${server.address().port}/`;

// Chromium has no sandbox for root.
const profile = fs.mkdtempSync(path.join(os.tmpdir(), "griffin-"));
const flags = ["--headless", "--remote-debugging-pipe", `--user-data-dir=${profile}`];
if (process.getuid() === 0) flags.push("--no-sandbox");
const chromium = spawn(program, flags, { stdio: ["ignore", "ignore", "ignore", "pipe", "pipe"] });

const waiting = [];
let unread = "";
chromium.stdio[4].setEncoding("utf8").on("data", (text) => {
  const messages = (unread + text).split("\0");
  unread = messages.pop();
  for (const message of messages.map((it) => JSON.parse(it))) waiting[message.id]?.(message);
});

async function send(method, params, sessionId) {
  const { result, error } = await new Promise((resolve) => {
    const id = waiting.push(resolve) - 1;
    chromium.stdio[3].write(JSON.stringify({ id, method, params, sessionId }) + "\0");
  });
  assert.equal(error, undefined);
  return result;
}

// Opens a fresh browser that denies the clipboard, and wins an empty room with the far seed.
async function openWonRoom(width, height) {
  const { browserContextId } = await send("Target.createBrowserContext");
  const permission = { name: "clipboard-write" };
  await send("Browser.setPermission", { permission, setting: "denied", browserContextId });
  const { targetId } = await send("Target.createTarget", { url: site, browserContextId });
  const { sessionId } = await send("Target.attachToTarget", { targetId, flatten: true });
  const tell = (method, params) => send(method, params, sessionId);
  const screen = { width, height, deviceScaleFactor: 1, mobile: false };
  await tell("Emulation.setDeviceMetricsOverride", screen);

  // Gives an expression's value once the page has been drawn, and waits for it not to be null.
  async function ask(expression) {
    const drawn = "new Promise((go) => requestAnimationFrame(() => setTimeout(go)))";
    for (const began = Date.now(); Date.now() - began < 60_000; await sleep(100)) {
      const params = { expression: `${drawn}.then(() => ${expression})`, awaitPromise: true };
      const reply = await tell("Runtime.evaluate", { ...params, returnByValue: true }).catch(() => {});
      if (!reply?.exceptionDetails && reply?.result.value != null) return reply.result.value;
    }
    assert.fail(`no answer to ${expression}`);
  }

  const mouse = (type, at, pointerType = "mouse") =>
    tell("Input.dispatchMouseEvent", { type, ...at, button: "left", clickCount: 1, pointerType });
  const box = (css) => ask(`document.querySelector("${css}").getBoundingClientRect().toJSON()`);
  const board = () => box("#floor");
  const third = () => ask(`document.querySelector(".goals .won:last-child")?.textContent ?? ""`);

  async function click(label) {
    await ask(`([...document.querySelectorAll("button:enabled, [role=menuitem]")]
      .find((it) => (it.ariaLabel ?? it.textContent) === "${label}").click(), true)`);
  }

  // Clicks a place in the palace, and gives the board's box before the press and during it.
  async function clickFloor(x, y) {
    const before = await board();
    const at = { x: before.x + (x * before.width) / 9600, y: before.y + (y * before.width) / 9600 };
    await mouse("mousePressed", at);
    const during = await board();
    await mouse("mouseReleased", at);
    return [before, during];
  }

  // The tiles that are wall, from (18, 8) to (21, 8).
  const walls = () => ask(`[18, 19, 20, 21].filter((column) => {
    const canvas = document.querySelector(".palace"), tile = canvas.width / 24;
    return canvas.getContext("2d").getImageData((column + 0.5) * tile, 8.5 * tile, 1, 1).data[0] > 200;
  })`);

  for (const label of ["Make a room", "An empty room", "Play this room"]) await click(label);
  await clickFloor(9000, 1300);
  for (const label of ["Release the griffin", "Fast"]) await click(label);
  await ask(`document.querySelector("#onward")?.id`);
  await click("Back to the trails");
  const close = () => send("Target.disposeBrowserContext", { browserContextId });
  return { ask, mouse, box, click, clickFloor, walls, third, close };
}

try {
  for (const [width, height, x] of [[1280, 800, 7920], [1366, 768, 7950]]) {
    const tab = await openWonRoom(width, height);
    for (const label of ["Build", "Wall"]) await tab.click(label);
    const [before, during] = await tab.clickFloor(x, 3400);
    assert.ok(await tab.ask("document.documentElement.clientWidth < innerWidth"), "no scroll bar");
    assert.deepEqual(await tab.walls(), [19]);
    assert.deepEqual(during, before);
    await tab.click("Undo");
    assert.deepEqual(await tab.walls(), []);
    assert.equal(await tab.third(), "…with at most 1 bait (1 laid)");

    await tab.click("Share this room");
    const link = await tab.ask(`document.querySelector("dialog textarea")?.value`);
    assert.ok(link.startsWith(`${site}#made/`));
    assert.equal(await tab.ask("getSelection().toString()"), link);
    await tab.close();
  }

  // A slider doesn't capture a pen as it does a mouse, so it's the board that hears this one lift.
  const tab = await openWonRoom(1280, 800);
  await tab.click("Build");
  const [track, board] = [await tab.box(".stock-seed input"), await tab.box("#floor")];
  const overBoard = { x: board.x + board.width * 0.8, y: board.y + (board.height * 8.5) / 15 };
  await tab.mouse("mousePressed", { x: track.x + 2, y: track.y + track.height / 2 }, "pen");
  for (const type of ["mouseMoved", "mouseReleased"]) await tab.mouse(type, overBoard, "pen");
  const supply = () => tab.ask(`document.querySelector(".stock-seed strong").textContent`);
  assert.deepEqual([await supply(), await tab.walls()], ["0", []]);
  await tab.click("Undo");
  assert.equal(await supply(), "20");
  await tab.close();
} finally {
  chromium.kill();
  await once(chromium, "exit");
  server.close();
  fs.rmSync(profile, { recursive: true, force: true, maxRetries: 10 });
}
