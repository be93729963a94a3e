#!/usr/bin/env node
// A collision highlights both throws. The page tests see only class names, so this reads pixels. It plays
// the first act, whose chart is drawn in site/src/player.tests.
import assert from "node:assert/strict";
import { withTab } from "./chromium.mjs";
import { boxOf, find, press } from "./in_page.mjs";
import { takePicture } from "./pictures.mjs";

// No prop's color passes for this, not even the boot's brown or the cake's pink.
const isRed = ({ red, green, blue }) => red > 170 && green < 70 && blue < 70;

// This is inside the circle's border, and beside its number.
function spotInCircle(selector) {
  const box = boxOf(selector);
  return { x: box.x + box.width * 0.5, y: box.y + box.height * 0.85 };
}

function spotOnLine(selector) {
  const line = find(selector);
  const point = line.getPointAtLength(line.getTotalLength() * 0.5);
  const { x, y } = point.matrixTransform(line.getScreenCTM());
  return { x, y };
}

await withTab(async tab => {
  async function select(hand) {
    await tab.run(press, `#hand-${hand}`);
    await tab.waitFor(`#hand-${hand}[aria-current="true"]`);
  }

  async function put(hand, button) {
    await select(hand);
    await tab.run(press, `[aria-label="${button}"]`);
    await tab.waitFor(`[aria-label="${button}"][aria-pressed="true"]`);
  }

  async function showsRed(findSpot, selector) {
    const spot = await tab.run(findSpot, selector);
    const picture = await takePicture(tab, { x: Math.floor(spot.x), y: Math.floor(spot.y), width: 1, height: 1 });
    return isRed(picture.colorAt(spot));
  }

  // Of the throws from these hands, says which circles and arcs are red, and whether the toss is.
  async function redParts(hands) {
    const parts = [];
    for (const hand of hands) {
      if (await showsRed(spotInCircle, `#hand-${hand}`)) parts.push(`circle ${hand}`);
      if (await showsRed(spotOnLine, `.arc[data-from="${hand}"]`)) parts.push(`arc ${hand}`);
    }

    if (await showsRed(spotOnLine, ".toss")) parts.push("toss");
    return parts;
  }

  await tab.openAct({ act: "street-1" });
  await put(5, "Pass 1");
  await put(0, "Throw 2");
  assert.deepEqual(await redParts([0, 5]), []);

  // Both are red, whether or not one of them is selected.
  await put(1, "Pass 2");
  assert.deepEqual(await redParts([0, 1, 5]), ["circle 0", "arc 0", "circle 1", "arc 1"]);
  await select(5);
  assert.deepEqual(await redParts([0, 1, 5]), ["circle 0", "arc 0", "circle 1", "arc 1"]);

  // This throw meets the spectator's teapot instead.
  await put(1, "Throw 2");
  assert.deepEqual(await redParts([0, 1, 5]), ["circle 1", "arc 1", "toss"]);

  await put(1, "Throw 1");
  assert.deepEqual(await redParts([0, 1, 5]), []);
});
