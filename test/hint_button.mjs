#!/usr/bin/env node
// Pressing Hint again and again, without moving, solves the act.
import assert from "node:assert/strict";
import { withPage } from "./chromium.mjs";

// Brings the button into view, and gives its middle.
function middleOfButton() {
  const button = document.querySelector(".commentary button");
  button.scrollIntoView({ block: "nearest" });
  const box = button.getBoundingClientRect();
  return { x: box.x + box.width / 2, y: box.y + box.height / 2 };
}

const throwsWritten = () => [...document.querySelectorAll(".hand")].filter(hand => hand.textContent).length;
const isSolved = () => !!document.querySelector(".triumph-remark");

function listAboveChart() {
  const list = document.querySelector("#routes").getBoundingClientRect();
  const isClear = list.top >= 0 && list.bottom <= document.querySelector(".desk").getBoundingClientRect().top;
  return isClear ? [...document.querySelectorAll("#routes button")].map(route => route.textContent) : [];
}

await withPage("", async tab => {
  // The ticket's case 1.
  await tab.openAct({ act: "hall-1", width: 1366, height: 625 });
  const spot = await tab.run(middleOfButton);
  for (let press = 1; press <= 26; press++) {
    await tab.click(spot);
    assert.equal(await tab.run(throwsWritten), Math.floor(press / 2), `after click ${press}`);
  }

  assert.ok(await tab.run(isSolved));
});

await withPage("", async tab => {
  // Case 2.
  for (const [width, height] of [[375, 553], [390, 800]]) {
    await tab.openAct({ act: "circus-3", width, height, touch: true });
    const spot = await tab.run(middleOfButton);
    for (let press = 1; press <= 32; press++) {
      await tab.tap(spot);
      assert.equal(await tab.run(throwsWritten), Math.floor(press / 2), `after tap ${press} at ${width}`);
      if (press === 1 && height === 800) assert.deepEqual(await tab.run(listAboveChart), ["5p"]);
    }

    assert.ok(await tab.run(isSolved));
  }
});

await withPage("", async tab => {
  // At the end of a page that's this short, each list that opens or shrinks pushes the chart about.
  await tab.openAct({ act: "hall-1", width: 1100, height: 420 });
  await tab.run(() => scrollTo(0, document.documentElement.scrollHeight));
  const spot = await tab.run(middleOfButton);
  for (let press = 1; press < 26; press++) {
    await tab.click(spot);
    const { y } = await tab.run(middleOfButton);
    assert.ok(Math.abs(y - spot.y) < 1, `click ${press} moved the button by ${y - spot.y}`);
  }
});

await withPage("", async tab => {
  // This page has no scroll bar of its own until a list opens.
  await tab.openAct({ act: "fair-1", width: 1280, height: 800 });
  const spot = await tab.run(middleOfButton);
  while (!(await tab.run(isSolved))) {
    assert.deepEqual(await tab.run(middleOfButton), spot);
    await tab.click(spot);
  }
});

await withPage("", async tab => {
  // The chart is at its tallest with Pencil on, and a hint of four lines.
  await tab.openAct({ act: "circus-2", width: 320, height: 640 });
  await tab.run(() => document.querySelector('[role="switch"]').click());
  await tab.nextFrame();
  const spot = await tab.run(middleOfButton);
  while (!(await tab.run(isSolved))) {
    await tab.click(spot);
    const remark = await tab.run(() => document.querySelector(".remark").textContent);
    if (remark.startsWith("Try each route")) assert.notDeepEqual(await tab.run(listAboveChart), [], remark);
  }
});
