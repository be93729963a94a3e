#!/usr/bin/env node
// Writing a throw with a long list of routes open causes no pause that a player would notice. A page
// test's clock is simulated, so this times the built site.
import assert from "node:assert/strict";
import { withTab } from "./chromium.mjs";
import { find, findAll, press } from "./in_page.mjs";

const noticeableMilliseconds = 100;

// Clicks the buttons by turns, and times each until the new count of routes has been laid out.
function timeClicks(selectors, rounds) {
  const times = selectors.map(() => []);
  const count = () => find("#routes p").textContent;
  (async () => {
    for (let round = 0; round < rounds; round++) {
      for (const [at, selector] of selectors.entries()) {
        await new Promise(requestAnimationFrame);
        const before = count();
        const start = performance.now();
        find(selector).click();
        while (count() === before) await new Promise(resolve => setTimeout(resolve));
        document.body.getBoundingClientRect();
        times[at].push(performance.now() - start);
      }
    }

    document.body.dataset.times = JSON.stringify(times);
  })();
}

// No prop in any act has more routes than the ball in circus-1288.
for (const [act, prop, count] of [["circus-3", "club", "2,974"], ["circus-1288", "ball", "14,616"]]) {
  await withTab(async tab => {
    await tab.openAct({ act });
    await tab.run(press, `[aria-label="Routes for the ${prop}"]`);
    await tab.waitFor("#routes");
    assert.ok((await tab.run(() => find("#routes p").textContent)).startsWith(count));

    // A throw in the last circle rules out few routes, and erasing it brings them all back.
    await tab.run(() => press(findAll(".hand").at(-1)));
    const buttons = ['[aria-label="Throw 1"]', '[aria-label="Erase"]'];
    await tab.run(timeClicks, buttons, 15);
    await tab.waitFor("[data-times]");

    // The best time is the page's own, whatever else the machine is busy with.
    const times = JSON.parse(await tab.run(() => document.body.dataset.times));
    for (const [at, button] of buttons.entries()) {
      const best = Math.min(...times[at]);
      assert.ok(best < noticeableMilliseconds, `${act}: ${button} took ${best} ms`);
    }
  });
}
