// Opens the built site in Chromium, for what a page test can't see, such as the colors on the screen,
// or what's under a finger that hasn't moved.
import { spawn } from "node:child_process";
import { mkdtempSync, readFileSync, rmSync } from "node:fs";
import { once } from "node:events";
import { createServer } from "node:http";
import { tmpdir } from "node:os";
import { extname, join } from "node:path";
import { setTimeout as sleep } from "node:timers/promises";
import * as inPage from "./in_page.mjs";

const contentTypes = { ".html": "text/html", ".js": "text/javascript", ".svg": "image/svg+xml" };

function serveSite() {
  return createServer((request, response) => {
    const path = new URL(request.url, "http://127.0.0.1").pathname.replace(/\/$/, "/index.html");
    try {
      const body = readFileSync(join(process.env.SITE, path));
      response.writeHead(200, { "content-type": contentTypes[extname(path)] ?? "text/plain" });
      response.end(body);
    } catch {
      response.writeHead(404).end();
    }
  }).listen(0, "127.0.0.1");
}

function startChromium(profile) {
  const flags = ["--headless", "--remote-debugging-pipe", `--user-data-dir=${profile}`];

  // This is the setting that the page tests follow too.
  if (process.env.STET_NO_BROWSER_SANDBOX === "1") flags.push("--no-sandbox");
  const program = process.env.CHROME_PATH ?? "chromium";
  return spawn(program, flags, { stdio: ["ignore", "ignore", "ignore", "pipe", "pipe"] });
}

// Gives a function that sends a DevTools command, and waits for its result.
function connect(chromium) {
  const waiting = [];
  let unread = "";
  chromium.stdio[4].setEncoding("utf8").on("data", text => {
    const messages = (unread + text).split("\0");
    unread = messages.pop();
    for (const message of messages.map(JSON.parse)) waiting[message.id]?.(message);
  });

  return async (method, params = {}, sessionId) => {
    const { result, error } = await new Promise(resolve => {
      const id = waiting.push(resolve) - 1;
      chromium.stdio[3].write(JSON.stringify({ id, method, params, sessionId }) + "\0");
    });

    if (error) throw new Error(`${method}: ${error.message}`);
    return result;
  };
}

async function openTab(send, origin) {
  const { targetId } = await send("Target.createTarget", { url: "about:blank" });
  const { sessionId } = await send("Target.attachToTarget", { targetId, flatten: true });
  const command = (method, params) => send(method, params, sessionId);

  // Runs a function in the page, where it can call those of in_page.mjs.
  async function run(code, ...values) {
    const expression = `(() => { ${Object.values(inPage).join("\n")}; return (${code})(...${JSON.stringify(values)}); })()`;
    const reply = await command("Runtime.evaluate", { expression, returnByValue: true, awaitPromise: true });
    if (reply.exceptionDetails) throw new Error(reply.exceptionDetails.exception.description);
    return reply.result.value;
  }

  async function waitUntil(condition, ...values) {
    while (!(await run(condition, ...values))) await sleep(20);
  }

  const waitFor = selector => waitUntil(wanted => !!document.querySelector(wanted), selector);

  // A PNG of an area of the window, in base 64, for pictures.mjs to read.
  async function screenshot(area, scale) {
    // A button fades to its new color.
    await waitUntil(() => document.getAnimations().length === 0);
    const [left, top] = await run(() => [scrollX, scrollY]);
    const clip = { ...area, x: area.x + left, y: area.y + top, scale };
    return (await command("Page.captureScreenshot", { clip })).data;
  }

  // With less motion, each arc is drawn whole at once.
  const features = [{ name: "prefers-reduced-motion", value: "reduce" }];
  await command("Emulation.setEmulatedMedia", { features });
  const allowMotion = () => command("Emulation.setEmulatedMedia", { features: [] });

  function resize(width, height, mobile = false) {
    return command("Emulation.setDeviceMetricsOverride", { width, height, deviceScaleFactor: 1, mobile });
  }

  // The theme is "dark", "light", or null for ordinary colors.
  function setHighContrast(theme) {
    const forced = [{ name: "forced-colors", value: "active" }, { name: "prefers-color-scheme", value: theme }];
    return command("Emulation.setEmulatedMedia", { features: theme ? [...features, ...forced] : features });
  }

  // Opens an act with nothing saved. With touch, the window is a phone's, and can be zoomed.
  async function openAct({ act, width = 1300, height = 900, touch = false }) {
    await command("Storage.clearDataForOrigin", { origin, storageTypes: "all" });
    await resize(width, height, touch);
    await command("Emulation.setTouchEmulationEnabled", { enabled: touch, maxTouchPoints: 5 });
    await command("Page.navigate", { url: `${origin}/?act=${act}` });
    await waitFor("#hand-0");

    // Otherwise a swipe to the right could go back to the act before.
    await command("Page.resetNavigationHistory");
    await zoom(1);
    await run(() => scrollTo(0, 0));
  }

  const zoom = pageScaleFactor => command("Emulation.setPageScaleFactor", { pageScaleFactor });
  const nextFrame = () => run(() => new Promise(resolve => requestAnimationFrame(() => setTimeout(resolve))));
  const mouse = (type, spot, button = "left") => command("Input.dispatchMouseEvent", { type, ...spot, button, clickCount: 1 });
  const hover = spot => command("Input.dispatchMouseEvent", { type: "mouseMoved", ...spot });
  const fingers = (type, touchPoints) => command("Input.dispatchTouchEvent", { type, touchPoints });

  async function click(spot) {
    await mouse("mousePressed", spot);
    await mouse("mouseReleased", spot);
    await nextFrame();
  }

  async function tap(spot) {
    await run(() => void (window.tapped = new Promise(resolve => addEventListener("click", () => resolve(), true))));
    await fingers("touchStart", [spot]);
    await fingers("touchEnd", []);
    await run(() => window.tapped);
    await nextFrame();
  }

  return { run, waitFor, screenshot, resize, allowMotion, setHighContrast, openAct, zoom, nextFrame, mouse, hover, fingers, click, tap };
}

// Gives `steps` a blank tab in a new browser. They begin with `tab.openAct`.
export async function withTab(steps) {
  const profile = mkdtempSync(join(tmpdir(), "juggling-"));
  const server = serveSite();
  await once(server, "listening");
  const chromium = startChromium(profile);
  const closed = once(chromium, "close");
  const send = connect(chromium);
  const deadline = setTimeout(() => {
    console.error("The page took over two minutes.");
    chromium.kill();
    process.exit(1);
  }, 120_000);

  try {
    await steps(await openTab(send, `http://127.0.0.1:${server.address().port}`));
  } finally {
    await send("Browser.close");
    await closed;
    clearTimeout(deadline);
    server.close();
    rmSync(profile, { recursive: true, force: true, maxRetries: 5 });
  }
}
