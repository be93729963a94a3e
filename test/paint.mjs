#!/usr/bin/env node
// A collision highlights both throws, and a strike is crossed out. The page tests see only class
// names, so this reads pixels. It plays the first act, whose chart is drawn in site/src/player.tests.
import assert from "node:assert/strict";
import { withTab } from "./chromium.mjs";
import { boxOf, find, middleOf, press, setPencil } from "./in_page.mjs";

// No prop's color passes for this, not even the boot's brown or the cake's pink.
const isRed = ({ red, green, blue }) => red > 170 && green < 70 && blue < 70;

// This is inside the circle's border, and beside its number.
function spotInCircle(selector) {
  const box = boxOf(selector);
  return { x: box.x + box.width * 0.5, y: box.y + box.height * 0.85 };
}

function spotOnLine(selector) {
  const line = find(selector);
  const point = line.getPointAtLength(line.getTotalLength() * 0.5);
  const { x, y } = point.matrixTransform(line.getScreenCTM());
  return { x, y };
}

await withTab(async tab => {
  async function select(hand) {
    await tab.run(press, `#hand-${hand}`);
    await tab.waitFor(`#hand-${hand}[aria-current="true"]`);
  }

  async function put(hand, button) {
    await select(hand);
    await tab.run(press, `[aria-label="${button}"]`);
    await tab.waitFor(`[aria-label="${button}"][aria-pressed="true"]`);
  }

  const showsRed = async (spot, selector) => isRed(await tab.colorAt(await tab.run(spot, selector)));

  // Of the throws from these hands, says which circles and arcs are red, and whether the toss is.
  async function redParts(hands) {
    const parts = [];
    for (const hand of hands) {
      if (await showsRed(spotInCircle, `#hand-${hand}`)) parts.push(`circle ${hand}`);
      if (await showsRed(spotOnLine, `.arc[data-from="${hand}"]`)) parts.push(`arc ${hand}`);
    }

    if (await showsRed(spotOnLine, ".toss")) parts.push("toss");
    return parts;
  }

  await tab.openAct({ act: "street-1" });
  await put(5, "Pass 1");
  await put(0, "Throw 2");
  assert.deepEqual(await redParts([0, 5]), []);

  // Both are red, whether or not one of them is selected.
  await put(1, "Pass 2");
  assert.deepEqual(await redParts([0, 1, 5]), ["circle 0", "arc 0", "circle 1", "arc 1"]);
  await select(5);
  assert.deepEqual(await redParts([0, 1, 5]), ["circle 0", "arc 0", "circle 1", "arc 1"]);

  // This throw meets the spectator's teapot instead.
  await put(1, "Throw 2");
  assert.deepEqual(await redParts([0, 1, 5]), ["circle 1", "arc 1", "toss"]);

  await put(1, "Throw 1");
  assert.deepEqual(await redParts([0, 1, 5]), []);

  // A lone struck 2 has a bold stroke well out on each side of it, and a written 2 has none.
  await put(6, "Throw 2");
  await tab.run(setPencil, true);
  await put(3, "Strike out throw 2");
  await select(0);
  for (const width of [390, 1280]) {
    await tab.resize(width, 800);
    for (const [hand, isStruck] of [[3, true], [6, false]]) {
      for (const side of [-1, 1]) {
        const { x, y } = await tab.run(middleOf, `#hand-${hand}`);
        const { green } = await tab.colorAt({ x: x + 9 * side, y: y + 7.5 * side });
        assert.ok(isStruck ? green < 130 : green > 230, `hand ${hand} at width ${width} has green ${green}`);
      }
    }
  }
});
