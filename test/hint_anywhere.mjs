#!/usr/bin/env node
// Wherever Hint is pressed, it stays under that spot until the act is solved, and shows as much of each
// hint as that allows. The act, the work on it, the scroll, the zoom and the spot are drawn at random.
import assert from "node:assert/strict";
import { withTab } from "./chromium.mjs";
import { between, oneOf } from "./draws.mjs";
import { boxOf, find, findAll, hintNeedsList, isSolved, press, whereListShows } from "./in_page.mjs";

// The chart is beside the clues, or stuck below them, or above them. In some the page begins with no
// scroll bar, and in some it's shorter than the window.
const windows = [
  [1366, 625], [1280, 800], [1100, 420], [1280, 720], [1920, 950],
  [390, 800], [320, 640], [768, 1024], [1024, 1366], [1000, 700],
  [375, 553], [844, 390], [1040, 630],
];

// Writes a few throws and strikes, right or wrong, and may leave Pencil on and a long list open.
async function scribble(shares) {
  async function pressOneOf(selector) {
    const buttons = findAll(selector);
    const chosen = buttons[Math.floor(shares.pop() * buttons.length)];
    if (chosen) await press(chosen);
  }

  for (let turn = 0; turn < 3; turn++) {
    if (shares.pop() < 0.5) await pressOneOf('[role="switch"]');
    await pressOneOf(".hand");
    await pressOneOf(".number-row button:enabled");
  }

  if (shares.pop() < 0.7) await pressOneOf(".opener");
}

// Scrolls to one of the places where the button shows, and gives a spot in it, in the window's pixels.
function chooseSpot(scrolled, across, down) {
  const places = [];
  for (let top = 0; top < document.documentElement.scrollHeight; top += 10) {
    scrollTo(0, top);
    const box = boxOf("#hint");
    if (box.top >= 0 && box.bottom <= innerHeight && places.at(-1) !== scrollY) places.push(scrollY);
  }

  scrollTo(0, places[Math.round(scrolled * (places.length - 1))]);
  if (visualViewport.scale > 1) find("#hint").scrollIntoView({ block: "nearest", inline: "nearest" });
  const box = boxOf("#hint");
  return {
    x: box.x + 3 + across * (box.width - 6) - visualViewport.offsetLeft,
    y: box.y + 3 + down * (box.height - 6) - visualViewport.offsetTop,
  };
}

function look(spot) {
  const under = document.elementFromPoint(spot.x + visualViewport.offsetLeft, spot.y + visualViewport.offsetTop);
  const [circle, chart] = [find(".hinted") && boxOf(".hinted"), boxOf("#chart")];

  // Tries the page's other scrolls, for one that shows the list and has the button where it is.
  function listCouldShow() {
    const [scrolled, buttonTop] = [scrollY, boxOf("#hint").top];
    let couldShow = false;
    for (let top = 0; top < document.documentElement.scrollHeight; top += 10) {
      scrollTo(0, top);
      couldShow ||= boxOf("#hint").top === buttonTop && whereListShows() !== null;
    }

    scrollTo(0, scrolled);
    return couldShow;
  }

  return {
    isSolved: isSolved(),
    pressed: under?.closest("#hint")?.textContent,
    hidesCircle: !!circle && (circle.left < boxOf(".names").right || circle.right > chart.right),
    hidesList: hintNeedsList() && !whereListShows() && listCouldShow(),
  };
}

function drawCase([width, height], touch) {
  return {
    act: `${oneOf(["street", "fair", "hall", "circus"])}-${oneOf([1, 2, 3, 4, 5])}`,
    width,
    height,
    touch,
    zoom: touch ? oneOf([1, 1, 2]) : 1,
    place: [oneOf([0, 1, between(0, 1)]), oneOf([0, 0.5, 1]), oneOf([0, 0.5, 1])],
    work: Array.from({ length: 11 }, () => between(0, 1)),
  };
}

async function play(tab, drawn) {
  const name = JSON.stringify({ ...drawn, work: undefined });
  await tab.openAct(drawn);
  await tab.run(scribble, drawn.work);
  await tab.zoom(drawn.zoom);
  const spot = await tab.run(chooseSpot, ...drawn.place);
  await tab.nextFrame();

  const pressAt = drawn.touch ? tab.tap : tab.click;
  for (let presses = 0; ; presses++) {
    const seen = await tab.run(look, spot);
    if (seen.isSolved) break;
    assert.ok(seen.pressed, `${name}: the button left the spot after ${presses} presses`);
    assert.ok(!seen.hidesCircle, `${name}: press ${presses} left its circle out of sight`);
    assert.ok(!seen.hidesList, `${name}: press ${presses} had room to show its list`);
    assert.ok(presses < 50, `${name}: the hints go on for ever`);
    await pressAt(spot);
  }

  // The button has gone, and a press too many mustn't spoil the chart.
  await pressAt(spot);
  assert.ok(await tab.run(isSolved), `${name}: one more press undid the win`);
}

// Most of the time goes in waiting for frames, so three browsers share the cases.
const cases = windows.flatMap(size => [drawCase(size, false), drawCase(size, true)]);
const playSome = () => withTab(async tab => {
  while (cases.length > 0) await play(tab, cases.shift());
});

for (const { reason } of await Promise.allSettled([playSome(), playSome(), playSome()])) assert.ifError(reason);
