#!/usr/bin/env node
// Looks at the built page in Chromium with forced colors, which a page test can't turn on.
import { spawn } from "node:child_process";
import { once } from "node:events";
import { existsSync, mkdtempSync, readFileSync, rmSync } from "node:fs";
import { createServer } from "node:http";
import { tmpdir } from "node:os";
import { join } from "node:path";

// Between them these have every article and picture, both of the hub's states, and the warnings.
const addresses = [
  "/",
  "/?a=60,12,0,Import&b=40,8,12,Reindex",
  "/?way=b,60&a=1440,90,120,Backup&b=15,5,5,Sync",
  "/?a=15,20,0,A&b=1440,30,150,B",
];

// Runs in the page. Gives each part's name, its box, and WCAG's least contrast for it.
function partsToSee() {
  const [forText, forMarks] = [4.5, 3];
  const parts = [];

  // A disabled control's words are meant to be faint.
  const texts = document.createTreeWalker(document.querySelector("main"), NodeFilter.SHOW_TEXT);
  while (texts.nextNode()) {
    const { data, parentElement } = texts.currentNode;
    if (!/[\p{L}\p{N}×→]/u.test(data) || parentElement.closest(":disabled, .sr-only")) continue;
    const range = new Range();
    range.selectNode(texts.currentNode);

    // The edge of the box may be off the text's own background.
    const { x, y, width, height } = range.getBoundingClientRect();
    const box = { x: x + 1, y: y + 1, width: width - 2, height: height - 2 };
    if (width > 0) parts.push([`"${data}"`, box, forText]);
  }

  // Each of these boxes holds one mark, and keeps off the borders and marks around it.
  for (const control of document.querySelectorAll(".question :is([type=range], select)")) {
    const { x, y, width } = control.getBoundingClientRect();
    const share = control.value / control.max;
    const marks = control.type === "range"
      ? { line: [width * (share < 0.5 ? 0.82 : 0.17), 6, 2, 12], knob: [7 + share * (width - 16), 2, 2, 8] }
      : { arrow: [width - 16, 6, 14, 12] };
    for (const [mark, [left, top, across, down]] of Object.entries(marks)) {
      const box = { x: x + left, y: y + top, width: across, height: down };
      parts.push([`the ${mark} of ${control.ariaLabel}`, box, forMarks]);
    }
  }

  return parts;
}

// Runs in the page. A part's contrast is between the lightest and darkest pixels in its box.
async function faintParts(parts, png) {
  const bytes = Uint8Array.from(atob(png), (char) => char.charCodeAt(0));
  const picture = await createImageBitmap(new Blob([bytes]));
  const pen = new OffscreenCanvas(picture.width, picture.height).getContext("2d");
  pen.drawImage(picture, 0, 0);
  const linear = (value) => (value <= 10 ? value / 3294.6 : ((value / 255 + 0.055) / 1.055) ** 2.4);

  return parts.flatMap(([name, { x, y, width, height }, needed]) => {
    const { data } = pen.getImageData(...[x, y, width, height].map((it) => it * devicePixelRatio));
    let [darkest, lightest] = [1, 0];
    for (let at = 0; at < data.length; at += 4) {
      const [red, green, blue] = [0, 1, 2].map((channel) => linear(data[at + channel]));
      const light = 0.2126 * red + 0.7152 * green + 0.0722 * blue;
      [darkest, lightest] = [Math.min(darkest, light), Math.max(lightest, light)];
    }

    const contrast = (lightest + 0.05) / (darkest + 0.05);
    return contrast >= needed ? [] : [`${name} has a contrast of ${contrast.toFixed(1)}, not ${needed}`];
  });
}

const server = createServer((request, response) => {
  const { pathname } = new URL(request.url, "http://127.0.0.1");
  const file = join(process.env.SITE, pathname === "/" ? "index.html" : pathname);
  if (!existsSync(file)) return response.writeHead(404).end();
  response.setHeader("content-type", file.endsWith(".js") ? "text/javascript" : "text/html");
  response.end(readFileSync(file));
});
await once(server.listen(0, "127.0.0.1"), "listening");

// Chromium keeps its sandbox unless Stet's own page tests have been told to do without.
const profile = mkdtempSync(join(tmpdir(), "forced-colors-"));
const flags = ["--headless", "--remote-debugging-pipe", `--user-data-dir=${profile}`];
const chromium = spawn(
  process.env.CHROME_PATH || process.env.CHROME || "chromium",
  process.env.STET_NO_BROWSER_SANDBOX === "1" ? [...flags, "--no-sandbox"] : flags,
  { stdio: ["ignore", "ignore", "ignore", "pipe", "pipe"], timeout: 300_000 },
);
const closed = once(chromium, "close");

const replies = new Map();
let unread = "";
chromium.stdio[4].setEncoding("utf8").on("data", (chunk) => {
  const messages = (unread + chunk).split("\0");
  unread = messages.pop();
  for (const message of messages.map((it) => JSON.parse(it))) replies.get(message.id)?.(message);
});

async function send(method, params, sessionId) {
  const id = replies.size + 1;
  const replied = new Promise((resolve) => replies.set(id, resolve));
  chromium.stdio[3].write(`${JSON.stringify({ id, method, params, sessionId })}\0`);
  const { result, error } = await Promise.race([replied, closed.then(() => ({ error: "it closed" }))]);
  const failure = error ?? result.exceptionDetails;
  if (failure) throw new Error(`Chromium failed at ${method}: ${JSON.stringify(failure)}`);
  return result;
}

async function lookAt(address, theme) {
  const { targetId } = await send("Target.createTarget", { url: "about:blank" });
  const { sessionId } = await send("Target.attachToTarget", { targetId, flatten: true });
  const tell = (method, params) => send(method, params, sessionId);
  const evaluate = async (expression) =>
    (await tell("Runtime.evaluate", { expression, awaitPromise: true, returnByValue: true })).result.value;

  // The window is tall enough for the whole page.
  await tell("Emulation.setDeviceMetricsOverride", { width: 1280, height: 4500, deviceScaleFactor: 2, mobile: false });
  await tell("Emulation.setEmulatedMedia", {
    features: [{ name: "forced-colors", value: "active" }, { name: "prefers-color-scheme", value: theme }],
  });
  await tell("Page.navigate", { url: `http://127.0.0.1:${server.address().port}${address}` });
  while (!(await evaluate(`document.querySelector(".colophon") !== null`))) {
    await new Promise((resolve) => setTimeout(resolve, 100));
  }

  const { data } = await tell("Page.captureScreenshot");
  const faint = await evaluate(`(${faintParts})((${partsToSee})(), "${data}")`);
  await send("Target.closeTarget", { targetId });
  return faint;
}

try {
  for (const address of addresses) {
    for (const theme of ["dark", "light"]) {
      for (const fault of await lookAt(address, theme)) {
        console.error(`${address} in a ${theme} theme: ${fault}`);
        process.exitCode = 1;
      }
    }
  }
} finally {
  chromium.kill();
  await closed;
  server.close();
  rmSync(profile, { recursive: true, force: true, maxRetries: 5 });
}
