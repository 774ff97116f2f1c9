#!/usr/bin/env node
// Checks that if the browser won't copy a challenge, the page shows its link, and goes on showing
// it. A page test's browser always copies.
import assert from "node:assert/strict";
import { setTimeout as sleep } from "node:timers/promises";
import { desktop, runChecks } from "./helpers/chromium.mjs";
import { middleTile, pressButton, pressKey, standing } from "./helpers/playing.mjs";

await runChecks({ hasGpu: false }, async (browser) => {
  const tab = await browser.openTab(desktop, "?pond=pool&fish=7", { isStill: true });
  await browser.send("Browser.setPermission", {
    permission: { name: "clipboard-write" }, setting: "denied", ...tab.context,
  });

  await pressKey(tab, "a");
  for (let presses = 0; await middleTile(tab) !== 60; presses++) {
    assert(presses < 56, "tile 60 wasn't among the lit tiles");
    await pressKey(tab, "n");
  }

  await pressKey(tab, "a");
  assert.equal(await standing(tab), "Caught in 2 questions | It was under tile 60.");

  await pressButton(tab, "Challenge a friend");
  await tab.waitFor(() => document.querySelector(".toast") !== null);
  const notice = `This browser wouldn't copy the link, which is ${browser.site}?pond=pool&fish=7`;
  assert.deepEqual(await toasts(tab), [notice]);
  await sleep(15_000);
  assert.deepEqual(await toasts(tab), [notice]);
});

// The words of each toast that's showing, without its button.
function toasts(tab) {
  return tab.run(() => [...document.querySelectorAll(".toast")]
    .filter((toast) => toast.checkVisibility())
    .map((toast) => toast.textContent.replace("×", "").trim()));
}
