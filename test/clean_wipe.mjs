#!/usr/bin/env node
// Checks that with the canvases on a GPU, "Next fish" leaves nothing of the last catch over the new
// hunt. Chromium can lose a wipe there, and it's likeliest to while the catch's ripple is running.
import assert from "node:assert/strict";
import { setTimeout as sleep } from "node:timers/promises";
import { phone, runChecks } from "./helpers/chromium.mjs";
import { catchFish, pressButton } from "./helpers/playing.mjs";

await runChecks({ hasGpu: true }, async (browser) => {
  const tab = await browser.openTab(phone, "?pond=pool&fish=7");
  for (let fish = 0; fish < 4; fish++) {
    await catchFish(tab);
    await sleep(300);
    await pressButton(tab, "Next fish");
    await tab.waitFor(() => document.querySelectorAll(".clue").length === 0);
    await sleep(500);
    assert.equal(await paintOnSurface(tab), 0, "the last catch was left over the next hunt");
  }
});

// Counts the surface's painted pixels within the disk. It reads a copy, which leaves it on the GPU.
function paintOnSurface(tab) {
  return tab.run(() => {
    const surface = document.querySelector("#surface");
    const size = surface.width;
    const pen = new OffscreenCanvas(size, size).getContext("2d", { willReadFrequently: true });
    pen.arc(size / 2, size / 2, size / 2, 0, 2 * Math.PI);
    pen.clip();
    pen.drawImage(surface, 0, 0);
    return new Uint32Array(pen.getImageData(0, 0, size, size).data.buffer).filter(Boolean).length;
  });
}
