#!/usr/bin/env node
// Pressing Hint again and again, without moving, solves the act.
import assert from "node:assert/strict";
import { setTimeout as sleep } from "node:timers/promises";
import { withTab } from "./chromium.mjs";
import { boxOf, find, findAll, hintNeedsList, isSolved, marks, middleOf, setPencil, whereListShows } from "./in_page.mjs";

// Brings the button into view, and gives its middle.
function reachForHint() {
  find("#hint").scrollIntoView({ block: "nearest" });
  return middleOf("#hint");
}

const listedRoutes = () => findAll("#routes button").map(route => route.textContent);

await withTab(async tab => {
  // In a small laptop's window, a hint that scrolled the page would put Start over under the mouse.
  await tab.openAct({ act: "hall-1", width: 1366, height: 625 });
  const spot = await tab.run(reachForHint);
  for (let press = 1; press <= 26; press++) {
    await tab.click(spot);
    assert.equal((await tab.run(marks)).length, Math.floor(press / 2), `after click ${press}`);
  }

  assert.ok(await tab.run(isSolved));
});

await withTab(async tab => {
  // The clues are below the chart on the first of these phones, and above it on the second.
  for (const [width, height] of [[375, 553], [390, 800]]) {
    await tab.openAct({ act: "circus-3", width, height, touch: true });
    const spot = await tab.run(reachForHint);
    for (let press = 1; press <= 32; press++) {
      await tab.tap(spot);
      assert.equal((await tab.run(marks)).length, Math.floor(press / 2), `after tap ${press} at ${width}`);
      if (press === 1 && height === 800) {
        assert.equal(await tab.run(whereListShows), "above");
        assert.deepEqual(await tab.run(listedRoutes), ["5p"]);
      }
    }

    assert.ok(await tab.run(isSolved));
  }
});

await withTab(async tab => {
  // At the end of a page that's this short, each list that opens or shrinks pushes the chart about.
  await tab.openAct({ act: "hall-1", width: 1100, height: 420 });
  await tab.run(() => scrollTo(0, document.documentElement.scrollHeight));
  const spot = await tab.run(reachForHint);
  for (let press = 1; press < 26; press++) {
    await tab.click(spot);
    const { y } = await tab.run(reachForHint);
    assert.ok(Math.abs(y - spot.y) < 1, `click ${press} moved the button by ${y - spot.y}`);
  }
});

await withTab(async tab => {
  // This page has no scroll bar of its own until a list opens.
  await tab.openAct({ act: "fair-1", width: 1280, height: 800 });
  const spot = await tab.run(reachForHint);
  while (!(await tab.run(isSolved))) {
    assert.deepEqual(await tab.run(reachForHint), spot);
    await tab.click(spot);
  }
});

await withTab(async tab => {
  // The chart is at its tallest with Pencil on, and a hint of four lines.
  await tab.openAct({ act: "circus-2", width: 320, height: 640 });
  await tab.run(setPencil, true);
  await tab.nextFrame();
  const spot = await tab.run(reachForHint);
  while (!(await tab.run(isSolved))) {
    await tab.click(spot);
    if (await tab.run(hintNeedsList)) {
      assert.equal(await tab.run(whereListShows), "above");
      assert.notDeepEqual(await tab.run(listedRoutes), []);
    }
  }
});

await withTab(async tab => {
  // Once the act is solved there's no button to hold still, and the page scrolls back to the show.
  await tab.allowMotion();
  await tab.openAct({ act: "street-1", width: 390, height: 800, touch: true });
  const spot = await tab.run(reachForHint);
  for (let press = 1; press <= 12; press++) {
    await tab.tap(spot);
    await sleep(1000);
    if (press === 11) assert.ok((await tab.run(boxOf, "#stage")).top < 0, "the hints left the stage in view");
  }

  const stage = await tab.run(boxOf, "#stage");
  assert.ok(await tab.run(isSolved));
  assert.ok(stage.top >= 0 && stage.bottom <= 800, `the stage is from ${stage.top} to ${stage.bottom}`);
  assert.equal(await tab.run(() => find(".play").textContent), "Stop");
});
