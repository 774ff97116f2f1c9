// Ways for a script to play in a tab of chromium.mjs, and to read the page back.
import assert from "node:assert/strict";
import { setTimeout as sleep } from "node:timers/promises";

export async function middleOfPond(tab) {
  const box = await tab.run(() => document.querySelector("#pond").getBoundingClientRect().toJSON());
  return { x: box.x + box.width / 2, y: box.y + box.height / 2 };
}

// `right` is in pixels from the disk's middle, and `timestamp` is when the tap was made.
export async function tap(tab, right, timestamp) {
  const { x, y } = await middleOfPond(tab);
  const touchPoints = [{ x: x + right, y }];
  await tab.send("Input.dispatchTouchEvent", { type: "touchStart", touchPoints, timestamp });
  await tab.send("Input.dispatchTouchEvent", { type: "touchEnd", touchPoints: [], timestamp });
}

export async function pressKey(tab, key) {
  for (const type of ["keyDown", "keyUp"]) await tab.send("Input.dispatchKeyEvent", { type, key });
  await sleep(200);
}

export const pressButton = (tab, label) => tab.run((label) =>
  [...document.querySelectorAll("button")]
    .find((button) => button.textContent.includes(label)).click(), label);

// The number that the page gives for the tile in the middle.
export const middleTile = (tab) => tab.run(() =>
  Number(document.querySelector("#pond").ariaLabel.match(/\d+/)[0]));

// The purse if there is one, the headline and the latest answer.
export const standing = (tab) => tab.run(() =>
  [...document.querySelectorAll(".standing h2, .standing p, .questions dd")]
    .map((element) => element.textContent).join(" | "));

export async function catchFish(tab) {
  for (let hints = 0; !(await standing(tab)).includes("Caught"); hints++) {
    assert(hints < 12, "the hints never led to the fish");
    for (const key of ["h", "a"]) await pressKey(tab, key);
  }
}
