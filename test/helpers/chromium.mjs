// Serves the built site, and drives a real Chromium, for what a page test can't make happen.
import assert from "node:assert/strict";
import { spawn } from "node:child_process";
import { once } from "node:events";
import fs from "node:fs";
import http from "node:http";
import os from "node:os";
import path from "node:path";
import { setTimeout as sleep } from "node:timers/promises";

const { SITE, CHROME_PATH = "chromium" } = process.env;

export const phone = { width: 390, height: 750, mobile: true };
export const desktop = { width: 1280, height: 800, mobile: false };

// These put the canvases on a GPU that's drawn in software, and let that be ended again and again.
const gpuFlags = [
  "--use-angle=swiftshader", "--enable-unsafe-swiftshader", "--ignore-gpu-blocklist",
  "--enable-gpu-rasterization", "--disable-gpu-process-crash-limit",
];

// Gives `checks` a browser, and then ends the script, which fails if they did.
export async function runChecks({ hasGpu }, checks) {
  const browser = new Browser(await serveSite(), hasGpu ? gpuFlags : []);
  try {
    await checks(browser);
  } catch (error) {
    console.error(error);
    process.exitCode = 1;
  }

  await browser.close();
  process.exit();
}

// Returns the site's address.
async function serveSite() {
  const types = { ".html": "text/html", ".js": "text/javascript", ".css": "text/css" };
  const server = http.createServer((request, response) => {
    const name = new URL(request.url, "http://127.0.0.1").pathname.replace(/\/$/, "/index.html");
    fs.readFile(path.join(SITE, name), (error, bytes) => {
      response.writeHead(error ? 404 : 200, { "content-type": types[path.extname(name)] ?? "" });
      response.end(bytes);
    });
  }).listen(0, "127.0.0.1");
  await once(server, "listening");
  return `http://127.0.0.1:${server.address().port}/`;
}

class Browser {
  #profile = fs.mkdtempSync(path.join(os.tmpdir(), "hot-and-cold-"));
  #chromium;
  #lastId = 0;

  constructor(site, flags) {
    this.site = site;

    // The sandbox won't start as root, and only this site is opened.
    this.#chromium = spawn(CHROME_PATH, [
      "--headless", "--no-sandbox", "--remote-debugging-pipe", `--user-data-dir=${this.#profile}`,
      ...flags,
    ], { stdio: ["ignore", "ignore", "pipe", "pipe", "pipe"] });
    this.#chromium.stderr.resume();

    // DevTools' messages are JSON, and each ends in a zero byte.
    let unread = "";
    this.#chromium.stdio[4].setEncoding("utf8").on("data", (text) => {
      const messages = (unread + text).split("\0");
      unread = messages.pop();
      for (const message of messages.map((json) => JSON.parse(json))) {
        this.#chromium.emit(`reply ${message.id}`, message);
      }
    });
  }

  async send(method, params = {}, sessionId) {
    const id = ++this.#lastId;
    this.#chromium.stdio[3].write(JSON.stringify({ id, method, params, sessionId }) + "\0");
    const signal = AbortSignal.timeout(60_000);
    const [reply] = await once(this.#chromium, `reply ${id}`, { signal });
    assert.equal(reply.error, undefined, method);
    return reply.result;
  }

  // Each tab starts with nothing saved.
  async openTab(device, query, { isStill = false } = {}) {
    const context = await this.send("Target.createBrowserContext");
    const { targetId } = await this.send("Target.createTarget", { url: "about:blank", ...context });
    const { sessionId } = await this.send("Target.attachToTarget", { targetId, flatten: true });
    const tab = new Tab(this, context, sessionId);
    await tab.send("Emulation.setDeviceMetricsOverride", { ...device, deviceScaleFactor: 1 });
    await tab.send("Emulation.setTouchEmulationEnabled", { enabled: device.mobile });
    await tab.send("Emulation.setEmulatedMedia", {
      features: [{ name: "prefers-reduced-motion", value: isStill ? "reduce" : "no-preference" }],
    });
    await tab.send("Page.navigate", { url: this.site + query });
    await tab.waitFor(() => document.querySelector("#pond")?.width > 300);
    return tab;
  }

  // Chromium's helpers outlive it, and write to the profile. Its stderr closes once they've ended.
  async close() {
    const closed = once(this.#chromium, "close");
    this.#chromium.kill();
    await closed;
    fs.rmSync(this.#profile, { recursive: true });
  }
}

class Tab {
  constructor(browser, context, sessionId) {
    Object.assign(this, { browser, context, sessionId });
  }

  send(method, params) {
    return this.browser.send(method, params, this.sessionId);
  }

  // Calls a function in the page, where it has its argument and none of the script's variables.
  async run(code, argument = null) {
    const expression = `(${code})(${JSON.stringify(argument)})`;
    const reply = await this.send("Runtime.evaluate", { expression, returnByValue: true });
    assert.equal(reply.exceptionDetails, undefined);
    return reply.result.value;
  }

  async waitFor(condition) {
    for (let tries = 0; !await this.run(condition); tries++) {
      assert(tries < 600, `${condition} never came true`);
      await sleep(50);
    }
  }

  close() {
    return this.browser.send("Target.disposeBrowserContext", this.context);
  }
}
