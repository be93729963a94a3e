#!/usr/bin/env node
// A pinch on the chart zooms the page, and changes no throw or note.
import assert from "node:assert/strict";
import { withTab } from "./chromium.mjs";
import { between, oneOf } from "./draws.mjs";
import { find, marks, middleOf, setPencil } from "./in_page.mjs";

const phone = { act: "circus-3", width: 390, height: 800, touch: true };

const moved = (finger, right, down) => ({ ...finger, x: finger.x + right, y: finger.y + down });

// Two fingers spread, one from a circle that has a throw and one from bare chart.
await withTab(async tab => {
  for (const isCircleFirst of [true, false]) {
    await tab.openAct(phone);
    await tab.tap(await tab.run(middleOf, "#hand-2"));
    await tab.tap(await tab.run(middleOf, '[aria-label="Pass 4"]'));
    const onCircle = { id: 0, ...(await tab.run(middleOf, "#hand-2")) };
    const onChart = { ...moved(onCircle, -28, 36), id: 1 };
    await tab.fingers("touchStart", [isCircleFirst ? onCircle : onChart]);
    await tab.fingers("touchStart", [onCircle, onChart]);
    for (let step = 1; step <= 10; step++) {
      await tab.fingers("touchMove", [moved(onCircle, 4 * step, -3 * step), moved(onChart, -4 * step, 3 * step)]);
    }

    await tab.fingers("touchEnd", []);
    await tab.nextFrame();
    const outcome = await tab.run(() => [find("#hand-2").textContent, visualViewport.scale > 1.1]);
    assert.deepEqual(outcome, ["4p", true], `with the circle ${isCircleFirst ? "first" : "second"}: ${outcome}`);
  }
});

const isDragging = () => !!find(".sketch, .thread");

// Fingers land, move and lift in a drawn order, with never a moment when all are up. The second lands
// early or in mid-drag, on a circle or anywhere else, and others may follow after one has lifted.
async function tryFingers(tab) {
  const places = ["#hand-0", "#hand-1", "#hand-2", "#hand-3", "#hand-5", "#cell-4", ".stage", "hgroup", ".remark"];
  const steps = [];
  let down = [];
  let landed = 0;

  async function land() {
    const place = oneOf(places);
    down.push({ id: landed++, ...(await tab.run(middleOf, place)) });
    steps.push(`${landed - 1} lands on ${place}`);
    await tab.fingers("touchStart", down);
  }

  async function move() {
    const { id } = oneOf(down);
    down = down.map(finger => (finger.id === id ? moved(finger, 50, 0) : finger));
    steps.push(`${id} moves`);
    await tab.fingers("touchMove", down);
  }

  async function lift() {
    const lifted = oneOf(down);
    down = down.filter(finger => finger !== lifted);
    steps.push(`${lifted.id} lifts`);
    await tab.fingers("touchEnd", [lifted]);
  }

  await land();
  if (between(0, 1) < 0.5) await move();
  await land();
  while (down.length > 0) {
    await tab.nextFrame();
    assert.ok(!(await tab.run(isDragging)), `a drag goes on after ${steps.join(", ")}`);
    await oneOf(steps.length < 8 ? [land, move, move, lift, lift] : [lift])();
  }

  await tab.nextFrame();
  assert.deepEqual(await tab.run(marks), [], steps.join(", "));
}

// In mid-scroll Chromium can deliver a move late, which brings back a finger that has lifted. It then
// sends no page any pointer events until that finger lands and lifts again.
function watchForStrayFingers() {
  addEventListener("touchend", event => (window.strayFingers = [...event.touches].map(touch => touch.identifier)));
}

async function liftStrayFingers(tab) {
  const spot = await tab.run(middleOf, ".remark");
  for (const id of await tab.run(() => window.strayFingers)) {
    await tab.fingers("touchStart", [{ id, ...spot }]);
    await tab.fingers("touchEnd", []);
  }
}

await withTab(async tab => {
  for (let turn = 0; turn < 30; turn++) {
    await tab.openAct(phone);
    const isPencilOn = turn % 2 === 1;
    await tab.run(setPencil, isPencilOn);
    await tab.run(watchForStrayFingers);
    await tab.nextFrame();
    await tryFingers(tab);

    // Once they've all lifted, one finger can drag again.
    await tab.zoom(1);
    await liftStrayFingers(tab);
    await tab.run(() => find("#chart").scrollTo(0, 0));
    await tab.nextFrame();
    const finger = await tab.run(middleOf, "#hand-0");
    await tab.fingers("touchStart", [finger]);
    await tab.fingers("touchMove", [moved(finger, 100, 0)]);
    await tab.fingers("touchEnd", []);
    await tab.nextFrame();
    assert.deepEqual(await tab.run(marks), [isPencilOn ? "0: not 2" : "0: 2"], `the drag after turn ${turn}`);
  }
});
