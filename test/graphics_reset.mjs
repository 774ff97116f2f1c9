#!/usr/bin/env node
// Ends a real Chromium's GPU process under the built site, and checks that the picture comes back.
// A page test can send the events that follow, but can't blank a canvas.
import assert from "node:assert/strict";
import { setTimeout as sleep } from "node:timers/promises";
import { phone, runChecks } from "./helpers/chromium.mjs";
import { catchFish, pressKey, standing, tap } from "./helpers/playing.mjs";

await runChecks({ hasGpu: true }, async (browser) => {
  await clueComesBack(browser);
  for (const query of ["?run=7", "?pond=lake&fish=7"]) await everyStageComesBack(browser, query);
});

async function clueComesBack(browser) {
  const tab = await browser.openTab(phone, "?run=7");
  await tap(tab, 0);
  await expectPictureToReturn(tab, "one clue in a run");

  // The page may be frozen until the canvases are back, and only then hear of a tap on the blank.
  await tap(tab, 83, await tab.run(() => lostAt / 1000));
  await sleep(1000);
  assert.match(await standing(tab), /^11 \| 56 tiles .* 3 steps from tile 1\.$/);
  await tap(tab, 83);
  await tab.waitFor(() => document.querySelectorAll(".clue").length === 2);
  assert.match(await standing(tab), /^10 \| 29 tiles .* 4 steps from tile 2\.$/);
  await tab.close();
}

// For someone who prefers stillness nothing moves, so nothing else would bring a repaint.
async function everyStageComesBack(browser, query) {
  const tab = await browser.openTab(phone, query, { isStill: true });
  await expectPictureToReturn(tab, `no clue in ${query}`);
  for (const key of ["a", "ArrowRight", "a", "l"]) await pressKey(tab, key);
  await expectPictureToReturn(tab, `the view moved in ${query}`);
  await catchFish(tab);
  await expectPictureToReturn(tab, `the fish showing in ${query}`);
  await tab.close();
}

async function expectPictureToReturn(tab, scene) {
  const before = await stillPicture(tab);
  await tab.run(() => {
    window.lost = new Set(document.querySelectorAll("canvas"));
    for (const canvas of lost) {
      canvas.oncontextlost = (event) => window.lostAt = performance.timeOrigin + event.timeStamp;
      canvas.oncontextrestored = () => lost.delete(canvas);
    }
  });
  await tab.browser.send("Browser.crashGpuProcess");
  await tab.waitFor(() => lost.size === 0);
  await sleep(1000);
  assert(await picture(tab) === before, `the picture didn't come back, with ${scene}`);
}

// Waits for any ripple or glide to end.
async function stillPicture(tab) {
  for (let tries = 0, last; tries < 30; tries++) {
    await sleep(1000);
    const now = await picture(tab);
    if (now === last) return now;
    last = now;
  }

  assert.fail("the picture never came to rest");
}

// This reads the screen, since Chromium takes a canvas off the GPU once it has been read back.
async function picture(tab) {
  return (await tab.send("Page.captureScreenshot")).data;
}
