#!/usr/bin/env node
// A press on the chart changes a throw or a note only if it's a drag, of 16 pixels or more, that's let go
// on the part of the chart that shows. This draws presses, by mouse and by finger, and compares what
// each did with what it should have.
import assert from "node:assert/strict";
import { withTab } from "./chromium.mjs";
import { between, oneOf } from "./draws.mjs";
import { boxOf, find, findAll, marks, middleOf, press, setPencil } from "./in_page.mjs";

// Clears the chart, scrolls it, and gives one of the circles that show whole.
async function chooseCircle(isPencilOn, scrolled, which) {
  await press('[aria-label="Start over"]');
  await setPencil(isPencilOn);
  const chart = find("#chart");
  chart.scrollLeft = scrolled * (chart.scrollWidth - chart.clientWidth);
  await new Promise(requestAnimationFrame);

  const frame = boxOf("#chart");
  const circles = findAll(".hand")
    .map(circle => [Number(circle.parentElement.dataset.hand), boxOf(`#${circle.id}`)])
    .filter(([, box]) => box.left > frame.left + 48 && box.right < frame.right && box.bottom < innerHeight);
  const [hand] = circles[Math.floor(which * circles.length)];
  return { hand, ...middleOf(`#hand-${hand}`), chartLeft: frame.left, chartRight: frame.right };
}

// The throw from a hand to the cell that's nearest a spot, if the chart shows there and has such a throw.
function throwToward(from, spot) {
  const holds = box => box.left <= spot.x && spot.x < box.right && box.top <= spot.y && spot.y < box.bottom;
  const isIn = selector => holds(boxOf(selector));
  const isInWindow = holds(new DOMRect(0, 0, innerWidth, innerHeight));
  if (!isInWindow || !isIn("#chart") || !isIn(".board") || isIn(".name-ida") || isIn(".name-otto")) return null;

  const distances = findAll(".cell")
    .map(cell => middleOf(`#${cell.id}`))
    .map(middle => Math.hypot(middle.x - spot.x, middle.y - spot.y));
  const to = distances.indexOf(Math.min(...distances));
  const height = Math.floor(to / 2) - Math.floor(from / 2);
  return height >= 1 && height <= 5 ? `${height}${to % 2 === from % 2 ? "" : "p"}` : null;
}

const picked = () => Number(find('.cell:has([aria-current="true"])').dataset.hand);

// Most go to the right, where the throws are. The quarter pixel keeps them off the line between beats.
function drawSpotAround({ x, y }, distance) {
  const angle = oneOf([0, between(-0.7, 0.7), between(-Math.PI, Math.PI)]);
  return { x: Math.round(x + distance * Math.cos(angle)) + 0.25, y: Math.round(y + distance * Math.sin(angle)) };
}

const byMouse = (tab, button) => ({
  down: spot => tab.mouse("mousePressed", spot, button),
  move: spot => tab.mouse("mouseMoved", spot, button),
  up: spot => tab.mouse("mouseReleased", spot, button),
});

const byFinger = tab => ({
  down: spot => tab.fingers("touchStart", [spot]),
  move: spot => tab.fingers("touchMove", [spot]),
  up: () => tab.fingers("touchEnd", []),
});

async function tryPress(tab, pointer) {
  const isPencilOn = oneOf([false, true]);
  const circle = await tab.run(chooseCircle, isPencilOn, between(0, 1), between(0, 1));
  const start = drawSpotAround(circle, oneOf([19, 19, between(0, 19)]));
  const end = oneOf([
    drawSpotAround(start, oneOf([6, 15, 16, 17])),
    drawSpotAround(start, between(0, 120)),
    drawSpotAround({ x: oneOf([circle.chartLeft + 25, circle.chartRight, circle.chartRight]), y: start.y }, between(0, 30)),
  ]);

  await pointer.down(start);
  if (oneOf([false, true])) await pointer.move(drawSpotAround(start, 50));

  // The chart can be scrolled in mid-drag, which brings later beats under the jugglers' names.
  if (end.x < circle.chartLeft + 60) await tab.run(by => find("#chart").scrollBy(by, 0), Math.round(start.x));
  await pointer.move(end);
  await tab.nextFrame();
  const isDrag = Math.hypot(end.x - start.x, end.y - start.y) >= 16;
  const meant = isDrag ? await tab.run(throwToward, circle.hand, end) : null;
  await pointer.up(end);
  await tab.nextFrame();

  const name = JSON.stringify({ circle, start, end });
  assert.deepEqual(await tab.run(marks), meant ? [`${circle.hand}: ${isPencilOn ? "not " : ""}${meant}`] : [], name);
  assert.equal(await tab.run(picked), circle.hand, name);
}

// The last of these windows cuts the chart off, in the middle of Otto's row.
for (const [width, height, touch] of [[390, 800, true], [1060, 800, false], [1100, 440, false]]) {
  await withTab(async tab => {
    await tab.openAct({ act: "circus-3", width, height, touch });
    for (let turn = 0; turn < 60; turn++) await tryPress(tab, touch ? byFinger(tab) : byMouse(tab));
  });
}

// Only the mouse's left button drags.
await withTab(async tab => {
  await tab.openAct({ act: "street-1", width: 1280, height: 800 });
  const [start, end] = [await tab.run(middleOf, "#hand-0"), await tab.run(middleOf, "#hand-3")];
  for (const [button, written] of [["middle", []], ["right", []], ["left", ["0: 1p"]]]) {
    const mouse = byMouse(tab, button);
    await mouse.down(start);
    await mouse.move(end);
    await mouse.up(end);
    await tab.nextFrame();
    assert.deepEqual(await tab.run(marks), written, `with the ${button} button`);
  }
});
