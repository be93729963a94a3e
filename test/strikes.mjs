#!/usr/bin/env node
// In any colors, a strike has a line across it and can still be read, and a written throw has no line.
import assert from "node:assert/strict";
import { withTab } from "./chromium.mjs";
import { between } from "./draws.mjs";
import { boxOf, findAll, middleOf, press, setPencil } from "./in_page.mjs";
import { takePicture } from "./pictures.mjs";

const dotsToAPixel = 3;

// It takes in a little more than the circle, since strikes may spill over.
async function pictureOfCell(tab, hand, scale) {
  const { x, y } = await tab.run(boxOf, `#cell-${hand}`);
  return takePicture(tab, { x: Math.round(x) - 5, y: Math.round(y) - 5, width: 52, height: 52 }, scale);
}

const numbersAt = selector => findAll(selector).map(number => ({ text: number.textContent, box: number.getBoundingClientRect().toJSON() }));
const steps = (from, to) => Array.from({ length: Math.floor((to - from) * dotsToAPixel) }, (_, at) => from + at / dotsToAPixel);
const spotsIn = box => steps(box.left, box.right).flatMap(x => steps(box.top, box.bottom).map(y => ({ x, y })));

function luminance({ red, green, blue }) {
  const linear = level => (level / 255) ** 2.2;
  return 0.2126 * linear(red) + 0.7152 * linear(green) + 0.0722 * linear(blue);
}

// Says how each number in a circle looks in a picture of it.
async function looksOf(tab, hand) {
  const picture = await pictureOfCell(tab, hand, dotsToAPixel);
  const [circle] = await tab.run(numbersAt, `#hand-${hand}`);
  const strikes = await tab.run(numbersAt, `#cell-${hand} .strikes s`);
  const shadeAt = spot => luminance(picture.colorAt(spot));

  // The circle's own color is the commonest in it.
  const shades = Map.groupBy(spotsIn(circle.box), shadeAt);
  const [fill] = [...shades].reduce((most, shade) => (shade[1].length > most[1].length ? shade : most));
  const contrast = spot => (Math.max(shadeAt(spot), fill) + 0.05) / (Math.min(shadeAt(spot), fill) + 0.05);

  return (strikes.length > 0 ? strikes : [circle]).map(({ text, box }) => {
    const [across, down] = [Math.cos(0.7), Math.sin(0.7)];
    const along = distance => ({ x: box.x + box.width / 2 + distance * across, y: box.y + box.height / 2 + distance * down });

    // A lone number is as large as a written one, so its line has to run well past it too.
    const reach = strikes.length > 1 ? Math.min((box.width / 2 - 1) / across, (box.height / 2 - 2) / down) : 14;
    const line = steps(-reach, reach).map(along);
    const hasLine = line.every(spot => contrast(spot) >= 2.5);
    if (strikes.length === 0) return `${text} ${line.slice(0, 3).some(spot => contrast(spot) > 1.2) ? "marked" : "clean"}`;

    // Too little ink is a faint number, and too much is a patch over it. The line is too pale to count.
    const spots = spotsIn(box);
    const ink = spots.filter(spot => contrast(spot) >= 7).length / spots.length;
    return `${text} ${hasLine ? "crossed" : "uncrossed"}${ink > 0.08 && ink < 0.45 ? "" : ", illegible"}`;
  });
}

const strikeButton = name => `[aria-label="Strike out ${name.endsWith("p") ? "pass" : "throw"} ${name[0]}"]`;
const crossed = names => names.map(name => `${name} crossed`);

// A lone struck 2 has a stroke that's bold enough to darken a whole pixel, well out on each side of it, and
// a written 2 has none.
await withTab(async tab => {
  await tab.openAct({ act: "street-1" });
  await tab.run(press, "#hand-0", '[aria-label="Throw 2"]', "#hand-1", '[aria-label="Throw 1"]');
  await tab.run(press, "#hand-5", '[aria-label="Pass 1"]', "#hand-6", '[aria-label="Throw 2"]');
  await tab.run(setPencil, true);
  await tab.run(press, "#hand-3", strikeButton("2"), "#hand-0");
  for (const width of [390, 1280]) {
    await tab.resize(width, 800);
    for (const [hand, isStruck] of [[3, true], [6, false]]) {
      const picture = await pictureOfCell(tab, hand, 1);
      const { x, y } = await tab.run(middleOf, `#hand-${hand}`);
      for (const side of [-1, 1]) {
        const { green } = picture.colorAt({ x: x + 9 * side, y: y + 7.5 * side });
        assert.ok(isStruck ? green < 130 : green > 230, `hand ${hand} at width ${width} has green ${green}`);
      }
    }
  }
});

// In high contrast, a struck 2p mustn't pass for a written one.
await withTab(async tab => {
  for (const width of [390, 1280]) {
    await tab.openAct({ act: "circus-3", width, height: 800 });
    await tab.run(press, "#hand-1", '[aria-label="Pass 2"]');
    await tab.run(setPencil, true);
    await tab.run(press, "#hand-0", ...["1", "2", "3"].map(strikeButton), "#hand-2", strikeButton("2p"));
    for (const theme of ["dark", "light"]) {
      await tab.setHighContrast(theme);
      for (const picked of [0, 1, 2]) {
        await tab.run(press, `#hand-${picked}`);
        const looks = [await looksOf(tab, 0), await looksOf(tab, 2), await looksOf(tab, 1)];
        const name = `${theme}, ${width} wide, with hand ${picked} picked: ${looks}`;
        assert.deepEqual(looks, [crossed(["1", "2", "3"]), crossed(["2p"]), ["2p clean"]], name);
      }
    }
  }
});

// Strikes are drawn smaller as they get more, so this adds all ten, in a drawn order.
await withTab(async tab => {
  await tab.openAct({ act: "circus-3", width: 390, height: 800 });
  await tab.run(setPencil, true);
  const throws = ["1", "2", "3", "4", "5", "1p", "2p", "3p", "4p", "5p"];
  const unstruck = [...throws];
  while (unstruck.length > 0) {
    const [next] = unstruck.splice(Math.floor(between(0, unstruck.length)), 1);
    await tab.run(press, "#hand-3", strikeButton(next));
    const struck = throws.filter(name => !unstruck.includes(name));
    for (const theme of ["dark", "light", null]) {
      await tab.setHighContrast(theme);
      for (const state of ["picked", "not picked", "under the mouse"]) {
        await tab.run(press, state === "picked" ? "#hand-3" : "#hand-0");
        await tab.hover(state === "under the mouse" ? await tab.run(middleOf, "#hand-3") : { x: 0, y: 0 });
        const looks = await looksOf(tab, 3);
        assert.deepEqual(looks, crossed(struck), `${theme ?? "ordinary"}, ${state}: ${looks}`);
      }
    }
  }
});
