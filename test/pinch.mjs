#!/usr/bin/env node
// A pinch on the chart zooms the page, and changes no throw or note.
import assert from "node:assert/strict";
import { withPage } from "./chromium.mjs";

const phone = { act: "circus-3", width: 390, height: 800, touch: true };

function middleOf(selector) {
  const box = document.querySelector(selector).getBoundingClientRect();
  return { x: box.x + box.width / 2, y: box.y + box.height / 2 };
}

const moved = (finger, right, down) => ({ ...finger, x: finger.x + right, y: finger.y + down });

// The ticket's case 6.
await withPage("", async tab => {
  for (const isCircleFirst of [true, false]) {
    await tab.openAct(phone);
    await tab.tap(await tab.run(middleOf, "#hand-2"));
    await tab.tap(await tab.run(middleOf, '[aria-label="Pass 4"]'));
    const onCircle = { id: 0, ...(await tab.run(middleOf, "#hand-2")) };
    const onChart = { ...moved(onCircle, -28, 36), id: 1 };
    await tab.fingers("touchStart", [isCircleFirst ? onCircle : onChart]);
    await tab.fingers("touchStart", [onCircle, onChart]);
    for (let step = 1; step <= 10; step++) {
      await tab.fingers("touchMove", [moved(onCircle, 4 * step, -3 * step), moved(onChart, -4 * step, 3 * step)]);
    }

    await tab.fingers("touchEnd", []);
    await tab.nextFrame();
    const outcome = await tab.run(() => [document.querySelector("#hand-2").textContent, visualViewport.scale > 1.5]);
    assert.deepEqual(outcome, ["4p", true], `with the circle ${isCircleFirst ? "first" : "second"}: ${outcome}`);
  }
});
