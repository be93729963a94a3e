#!/usr/bin/env node
// In any colors, a strike has a line across it and can still be read, and a written throw has no line.
import assert from "node:assert/strict";
import { withTab } from "./chromium.mjs";
import { between } from "./draws.mjs";
import { boxOf, middleOf, press, setPencil } from "./in_page.mjs";

function areaOf(hand) {
  const box = boxOf(`#cell-${hand}`);
  return { x: Math.round(box.x + scrollX) - 5, y: Math.round(box.y + scrollY) - 5, width: 52, height: 52 };
}

// Says how each number in a circle looks in a picture of it. It runs in the page, which can decode a PNG.
async function describe(hand, area, png) {
  const image = await createImageBitmap(new Blob([Uint8Array.from(atob(png), letter => letter.charCodeAt(0))]));
  const pen = new OffscreenCanvas(image.width, image.height).getContext("2d");
  pen.drawImage(image, 0, 0);
  const dots = pen.getImageData(0, 0, image.width, image.height).data;
  const scale = image.width / area.width;

  function luminance([x, y]) {
    const at = 4 * (Math.floor((y + scrollY - area.y) * scale) * image.width + Math.floor((x + scrollX - area.x) * scale));
    const [red, green, blue] = [...dots.slice(at, at + 3)].map(level => (level / 255) ** 2.2);
    return 0.2126 * red + 0.7152 * green + 0.0722 * blue;
  }

  const steps = (from, to) => Array.from({ length: Math.floor((to - from) * scale) }, (_, at) => from + at / scale);
  const spotsIn = box => steps(box.left, box.right).flatMap(x => steps(box.top, box.bottom).map(y => [x, y]));

  // The circle's own color is the commonest in it.
  const circle = document.querySelector(`#hand-${hand}`);
  const shades = Map.groupBy(spotsIn(circle.getBoundingClientRect()), luminance);
  const [fill] = [...shades].reduce((most, shade) => (shade[1].length > most[1].length ? shade : most));
  const contrast = spot => (Math.max(luminance(spot), fill) + 0.05) / (Math.min(luminance(spot), fill) + 0.05);

  const strikes = [...document.querySelectorAll(`#cell-${hand} .strikes s`)];
  return (strikes.length > 0 ? strikes : [circle]).map(number => {
    const box = number.getBoundingClientRect();
    const [across, down] = [Math.cos(0.7), Math.sin(0.7)];
    const along = distance => [box.x + box.width / 2 + distance * across, box.y + box.height / 2 + distance * down];

    // A lone number is as large as a written one, so its line has to run well past it too.
    const reach = strikes.length > 1 ? Math.min((box.width / 2 - 1) / across, (box.height / 2 - 2) / down) : 14;
    const line = steps(-reach, reach).map(along);
    const hasLine = line.every(spot => contrast(spot) >= 2.5);
    if (number === circle) return `${number.textContent} ${line.slice(0, 3).some(spot => contrast(spot) > 1.2) ? "marked" : "clean"}`;

    // Too little ink is a faint number, and too much is a patch over it. The line is too pale to count.
    const spots = spotsIn(box);
    const ink = spots.filter(spot => contrast(spot) >= 7).length / spots.length;
    return `${number.textContent} ${hasLine ? "crossed" : "uncrossed"}${ink > 0.08 && ink < 0.45 ? "" : ", illegible"}`;
  });
}

async function looksOf(tab, hand) {
  const area = await tab.run(areaOf, hand);
  return tab.run(describe, hand, area, await tab.picture(area));
}

const strikeButton = name => `[aria-label="Strike out ${name.endsWith("p") ? "pass" : "throw"} ${name[0]}"]`;
const crossed = names => names.map(name => `${name} crossed`);

// In high contrast, a struck 2p mustn't pass for a written one.
await withTab(async tab => {
  for (const width of [390, 1280]) {
    await tab.openAct({ act: "circus-3", width, height: 800 });
    await tab.run(press, "#hand-1", '[aria-label="Pass 2"]');
    await tab.run(setPencil, true);
    await tab.run(press, "#hand-0", ...["1", "2", "3"].map(strikeButton), "#hand-2", strikeButton("2p"));
    for (const theme of ["dark", "light"]) {
      await tab.setHighContrast(theme);
      for (const picked of [0, 1, 2]) {
        await tab.run(press, `#hand-${picked}`);
        const looks = [await looksOf(tab, 0), await looksOf(tab, 2), await looksOf(tab, 1)];
        const name = `${theme}, ${width} wide, with hand ${picked} picked: ${looks}`;
        assert.deepEqual(looks, [crossed(["1", "2", "3"]), crossed(["2p"]), ["2p clean"]], name);
      }
    }
  }
});

// Strikes are drawn smaller as they get more, so this adds all ten, in a drawn order.
await withTab(async tab => {
  await tab.openAct({ act: "circus-3", width: 390, height: 800 });
  await tab.run(setPencil, true);
  const throws = ["1", "2", "3", "4", "5", "1p", "2p", "3p", "4p", "5p"];
  const unstruck = [...throws];
  while (unstruck.length > 0) {
    const [next] = unstruck.splice(Math.floor(between(0, unstruck.length)), 1);
    await tab.run(press, "#hand-3", strikeButton(next));
    const struck = throws.filter(name => !unstruck.includes(name));
    for (const theme of ["dark", "light", null]) {
      await tab.setHighContrast(theme);
      for (const state of ["picked", "not picked", "under the mouse"]) {
        await tab.run(press, state === "picked" ? "#hand-3" : "#hand-0");
        await tab.hover(state === "under the mouse" ? await tab.run(middleOf, "#hand-3") : { x: 0, y: 0 });
        const looks = await looksOf(tab, 3);
        assert.deepEqual(looks, crossed(struck), `${theme ?? "ordinary"}, ${state}: ${looks}`);
      }
    }
  }
});
