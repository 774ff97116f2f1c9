#!/usr/bin/env node
// Ends a real Chromium's GPU process under the built site. A page test can send the events that
// follow, but can't blank a canvas. This also checks that a canvas on the GPU is wiped clean.
import assert from "node:assert/strict";
import { spawn } from "node:child_process";
import { once } from "node:events";
import fs from "node:fs";
import http from "node:http";
import os from "node:os";
import path from "node:path";
import { setTimeout as sleep } from "node:timers/promises";

const { SITE, CHROME_PATH = "chromium" } = process.env;
const types = { ".html": "text/html", ".js": "text/javascript", ".css": "text/css" };

const server = http.createServer((request, response) => {
  const name = new URL(request.url, "http://127.0.0.1").pathname.replace(/\/$/, "/index.html");
  fs.readFile(path.join(SITE, name), (error, bytes) => {
    response.writeHead(error ? 404 : 200, { "content-type": types[path.extname(name)] ?? "" });
    response.end(bytes);
  });
}).listen(0, "127.0.0.1");
await once(server, "listening");

// The sandbox won't start as root, and only this site is opened. The later flags put the canvases
// on a GPU that's drawn in software, and let that be ended again and again.
const profile = fs.mkdtempSync(path.join(os.tmpdir(), "graphics-reset-"));
const chromium = spawn(CHROME_PATH, [
  "--headless", "--no-sandbox", "--remote-debugging-pipe", `--user-data-dir=${profile}`,
  "--use-angle=swiftshader", "--enable-unsafe-swiftshader", "--ignore-gpu-blocklist",
  "--enable-gpu-rasterization", "--disable-gpu-process-crash-limit",
], { stdio: ["ignore", "ignore", "pipe", "pipe", "pipe"] });
chromium.stderr.resume();

// DevTools' messages are JSON, and each ends in a zero byte.
let lastId = 0, unread = "";
chromium.stdio[4].setEncoding("utf8").on("data", (text) => {
  const messages = (unread + text).split("\0");
  unread = messages.pop();
  for (const message of messages.map((json) => JSON.parse(json))) {
    chromium.emit(`reply ${message.id}`, message);
  }
});

async function send(method, params = {}, sessionId) {
  chromium.stdio[3].write(JSON.stringify({ id: ++lastId, method, params, sessionId }) + "\0");
  const [reply] = await once(chromium, `reply ${lastId}`, { signal: AbortSignal.timeout(60_000) });
  assert.equal(reply.error, undefined, method);
  return reply.result;
}

// A phone, with nothing saved.
async function openTab(query, { isStill = false } = {}) {
  const { browserContextId } = await send("Target.createBrowserContext");
  const { targetId } = await send("Target.createTarget", { url: "about:blank", browserContextId });
  const { sessionId } = await send("Target.attachToTarget", { targetId, flatten: true });
  const tab = {
    send: (method, params) => send(method, params, sessionId),
    close: () => send("Target.disposeBrowserContext", { browserContextId }),
    async run(code) {
      const expression = `(${code})()`;
      const reply = await tab.send("Runtime.evaluate", { expression, returnByValue: true });
      assert.equal(reply.exceptionDetails, undefined);
      return reply.result.value;
    },
    async waitFor(condition) {
      for (let tries = 0; !await tab.run(condition); tries++) {
        assert(tries < 600, `${condition} never came true`);
        await sleep(50);
      }
    },
  };

  await tab.send("Emulation.setDeviceMetricsOverride", {
    width: 390, height: 750, deviceScaleFactor: 1, mobile: true,
  });
  await tab.send("Emulation.setTouchEmulationEnabled", { enabled: true });
  await tab.send("Emulation.setEmulatedMedia", {
    features: [{ name: "prefers-reduced-motion", value: isStill ? "reduce" : "no-preference" }],
  });
  await tab.send("Page.navigate", { url: `http://127.0.0.1:${server.address().port}/${query}` });
  await tab.waitFor(() => document.querySelector("#pond")?.width > 300);
  return tab;
}

// `right` is in pixels from the disk's middle, and `timestamp` is when the tap was made.
async function tap(tab, right, timestamp) {
  const box = await tab.run(() => document.querySelector("#pond").getBoundingClientRect().toJSON());
  const touchPoints = [{ x: box.x + box.width / 2 + right, y: box.y + box.height / 2 }];
  await tab.send("Input.dispatchTouchEvent", { type: "touchStart", touchPoints, timestamp });
  await tab.send("Input.dispatchTouchEvent", { type: "touchEnd", touchPoints: [], timestamp });
}

async function press(tab, key) {
  for (const type of ["keyDown", "keyUp"]) await tab.send("Input.dispatchKeyEvent", { type, key });
  await sleep(200);
}

const standing = (tab) => tab.run(() =>
  [...document.querySelectorAll(".standing h2, .standing p, .questions dd")]
    .map((element) => element.textContent).join(" | "));

async function catchFish(tab) {
  for (let hints = 0; !(await standing(tab)).includes("Caught"); hints++) {
    assert(hints < 12, "the hints never led to the fish");
    for (const key of ["h", "a"]) await press(tab, key);
  }
}

// This reads the screen, since Chromium takes a canvas off the GPU once it has been read back.
async function picture(tab) {
  return (await tab.send("Page.captureScreenshot")).data;
}

// Waits for any ripple or glide to end.
async function stillPicture(tab) {
  for (let tries = 0, last; tries < 30; tries++) {
    await sleep(1000);
    const now = await picture(tab);
    if (now === last) return now;
    last = now;
  }

  assert.fail("the picture never came to rest");
}

async function expectPictureToReturn(tab, scene) {
  const before = await stillPicture(tab);
  await tab.run(() => {
    window.lost = new Set(document.querySelectorAll("canvas"));
    for (const canvas of lost) {
      canvas.oncontextlost = (event) => window.lostAt = performance.timeOrigin + event.timeStamp;
      canvas.oncontextrestored = () => lost.delete(canvas);
    }
  });
  await send("Browser.crashGpuProcess");
  await tab.waitFor(() => lost.size === 0);
  await sleep(1000);
  assert(await picture(tab) === before, `the picture didn't come back, with ${scene}`);
}

async function clueComesBack() {
  const tab = await openTab("?run=7");
  await tap(tab, 0);
  await expectPictureToReturn(tab, "one clue in a run");

  // The page may be frozen until the canvases are back, and only then hear of a tap on the blank.
  await tap(tab, 83, await tab.run(() => lostAt / 1000));
  await sleep(1000);
  assert.match(await standing(tab), /^11 \| 56 tiles .* 3 steps from tile 1\.$/);
  await tap(tab, 83);
  await tab.waitFor(() => document.querySelectorAll(".clue").length === 2);
  assert.match(await standing(tab), /^10 \| 29 tiles .* 4 steps from tile 2\.$/);
  await tab.close();
}

// For someone who prefers stillness nothing moves, so nothing else would bring a repaint.
async function everyStageComesBack(query) {
  const tab = await openTab(query, { isStill: true });
  await expectPictureToReturn(tab, `no clue in ${query}`);
  for (const key of ["a", "ArrowRight", "a", "l"]) await press(tab, key);
  await expectPictureToReturn(tab, `the view moved in ${query}`);
  await catchFish(tab);
  await expectPictureToReturn(tab, `the fish showing in ${query}`);
  await tab.close();
}

// Counts the surface's painted pixels within the disk. It reads a copy, which leaves it on the GPU.
const paintOnSurface = (tab) => tab.run(() => {
  const surface = document.querySelector("#surface");
  const size = surface.width;
  const pen = new OffscreenCanvas(size, size).getContext("2d", { willReadFrequently: true });
  pen.arc(size / 2, size / 2, size / 2, 0, 2 * Math.PI);
  pen.clip();
  pen.drawImage(surface, 0, 0);
  return new Uint32Array(pen.getImageData(0, 0, size, size).data.buffer).filter(Boolean).length;
});

// Whether a wipe is lost depends on timing, and it's likeliest while the catch's ripple is running.
async function nextFishFindsClearWater() {
  const tab = await openTab("?pond=pool&fish=7");
  for (let fish = 0; fish < 4; fish++) {
    await catchFish(tab);
    await sleep(300);
    await tab.run(() => [...document.querySelectorAll("button")]
      .find((button) => button.textContent.includes("Next fish")).click());
    await tab.waitFor(() => document.querySelectorAll(".clue").length === 0);
    await sleep(500);
    assert.equal(await paintOnSurface(tab), 0, "the last catch was left over the next hunt");
  }

  await tab.close();
}

try {
  await nextFishFindsClearWater();
  await clueComesBack();
  for (const query of ["?run=7", "?pond=lake&fish=7"]) await everyStageComesBack(query);
} catch (error) {
  console.error(error);
  process.exitCode = 1;
}

// Chromium's helpers outlive it, and write to the profile. Its stderr closes once they've ended.
const closed = once(chromium, "close");
chromium.kill();
await closed;
fs.rmSync(profile, { recursive: true });
process.exit();
