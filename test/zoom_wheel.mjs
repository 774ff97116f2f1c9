#!/usr/bin/env node
// Checks that with Ctrl or Command held, the page leaves the wheel to the browser, which zooms.
// A page test's wheel ignores the keys that are held.
import assert from "node:assert/strict";
import { setTimeout as sleep } from "node:timers/promises";
import { desktop, runChecks } from "./helpers/chromium.mjs";
import { middleOfPond, middleTile, standing } from "./helpers/playing.mjs";

// These are DevTools' numbers for the keys.
const held = { nothing: 0, ctrl: 2, command: 4 };

await runChecks({ hasGpu: false }, async (browser) => {
  const tab = await browser.openTab(desktop, "?pond=pool&fish=7");
  for (const modifiers of [held.ctrl, held.command]) {
    assert.equal(await roll(tab, modifiers), "left to the browser");
    assert.equal(await middleTile(tab), 1);
  }

  assert.equal(await roll(tab, held.nothing), "taken by the page");
  assert.notEqual(await middleTile(tab), 1);
  assert.match(await standing(tab), /^85 tiles could hide it \| Pick any tile/);
});

// Rolls the wheel 300 pixels over the pond, and returns what became of it.
async function roll(tab, modifiers) {
  await tab.run(() => {
    window.fate = null;
    window.onwheel = (event) => {
      window.fate = event.defaultPrevented ? "taken by the page" : "left to the browser";
    };
  });
  await tab.send("Input.dispatchMouseEvent", {
    type: "mouseWheel", ...await middleOfPond(tab), deltaX: 0, deltaY: 300, modifiers,
  });
  await tab.waitFor(() => fate !== null);
  await sleep(200);
  return tab.run(() => fate);
}
