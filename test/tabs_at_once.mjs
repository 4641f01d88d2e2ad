#!/usr/bin/env node
// Has real tabs save at the same moment, which a page test can't, since its tabs take turns.
import assert from "node:assert/strict";
import { spawn } from "node:child_process";
import { once } from "node:events";
import { mkdtemp, readFile, rm } from "node:fs/promises";
import { createServer } from "node:http";
import { tmpdir } from "node:os";
import { extname, join } from "node:path";
import { setTimeout as sleep } from "node:timers/promises";

const types = { ".html": "text/html", ".js": "text/javascript", ".css": "text/css" };
const server = createServer(async (request, response) => {
  const path = request.url === "/" ? "/index.html" : request.url;
  const body = await readFile(join(process.env.SITE, path)).catch(() => null);
  response.writeHead(body ? 200 : 404, { "content-type": types[extname(path)] ?? "text/plain" });
  response.end(body);
}).listen(0, "127.0.0.1");
await once(server, "listening");
const home = `http://127.0.0.1:${server.address().port}/`;

const profile = await mkdtemp(join(tmpdir(), "tabs-"));
const chromium = spawn(
  process.env.CHROME_PATH ?? "chromium",
  ["--headless", "--no-sandbox", "--remote-debugging-pipe", `--user-data-dir=${profile}`],
  { stdio: ["ignore", "ignore", "pipe", "pipe", "pipe"] },
);

let log = "";
chromium.stderr.on("data", (text) => (log += text));
chromium.on("exit", (status) => assert.equal(status, 0, `Chromium stopped: ${log}`));

const waiting = new Map();
let lastId = 0, received = "";
chromium.stdio[4].setEncoding("utf8").on("data", (text) => {
  const messages = (received + text).split("\0");
  received = messages.pop();
  for (const message of messages.map(JSON.parse)) waiting.get(message.id)?.(message);
});

function send(method, params, sessionId) {
  const id = ++lastId;
  chromium.stdio[3].write(JSON.stringify({ id, method, params, sessionId }) + "\0");
  return new Promise((resolve, reject) => {
    waiting.set(id, ({ result, error }) => (error ? reject(new Error(error.message)) : resolve(result)));
    setTimeout(() => reject(new Error(`Chromium didn't answer ${method}`)), 30_000).unref();
  });
}

class Tab {
  static async open(browserContextId, url, background = true) {
    const { targetId } = await send("Target.createTarget", { url, browserContextId, background });
    const tab = new Tab();
    tab.session = (await send("Target.attachToTarget", { targetId, flatten: true })).sessionId;
    return tab;
  }

  send(method, params) { return send(method, params, this.session); }

  async run(expression) {
    return (await this.send("Runtime.evaluate", { expression, returnByValue: true })).result.value;
  }

  // Waits for an expression to have this value, since another tab's save takes a moment to arrive.
  async expect(expression, wanted) {
    const read = () => this.run(expression).catch(() => undefined);
    for (const end = Date.now() + 20_000; Date.now() < end && (await read()) !== wanted;) await sleep(20);
    assert.equal(await read(), wanted, expression);
  }

  async click(label) {
    const button = `[...document.querySelectorAll("button")].find(it => it.textContent == "${label}")`;
    await this.expect(`${button}?.disabled`, false);
    await this.run(`${button}.click()`);
  }

  async mouse(type, x, y) {
    const box = await this.run(`document.querySelector("canvas").getBoundingClientRect().toJSON()`);
    await this.send("Input.dispatchMouseEvent", {
      type, button: "left", clickCount: 1, x: box.x + x * box.width / 1000, y: box.y + y * box.height / 700,
    });
  }

  async reload() {
    await this.run("window.isOld = true; location.reload()");
    await this.expect("window.isOld", undefined);
  }

  async expectTables(names) {
    await this.click("My tables");
    await this.expect(`[...document.querySelectorAll(".open strong")].map(it => it.textContent).sort().join()`, names);
    await this.click("Back to the table");
  }
}

const title = `document.querySelector(".briefing h2").textContent`;
const count = `document.querySelector(".tally strong").textContent`;
const peg = `document.querySelector("[role=slider]")`;
const bend = `Number(${peg}.ariaValueNow)`;

function lowRoad(name) {
  const pieces = [
    { kind: { fan: ["amber", { spreading: [-95, -45] }] }, x: 370, y: 560, size: 7 },
    { kind: { pocket: "amber" }, x: 630, y: 560, size: 28 },
  ];
  const design = { name, original: "First Bend", arrangement: { bounces: 1, pieces }, bends: [0, 135, 0, 0, 0] };
  return `${home}#${Buffer.from(JSON.stringify(design)).toString("base64url")}`;
}

async function inNewBrowser(steps) {
  const { browserContextId } = await send("Target.createBrowserContext");
  await steps(browserContextId);
  await send("Target.disposeBrowserContext", { browserContextId });
}

async function openThreeLinks(browser, gap) {
  const names = ["A", "B", "C"];
  const tabs = await Promise.all(names.map((name, i) => sleep(i * gap).then(() => Tab.open(browser, lowRoad(name)))));
  for (const tab of tabs) await tab.expect("location.href", home);
  for (const [i, tab] of tabs.entries()) {
    await tab.expect(title, names[i]);
    await tab.expectTables("A,B,C");
  }

  await Promise.all(tabs.map((tab) => tab.reload()));
  for (const tab of tabs) await tab.expectTables("A,B,C");
}

async function makeTable(browser) {
  const tab = await Tab.open(browser, home, false);
  await tab.send("Emulation.setDeviceMetricsOverride", { width: 1280, height: 800, deviceScaleFactor: 1, mobile: false });
  await tab.click("Make a table");
  await tab.expect(title, "My table 1");
  await tab.send("Runtime.evaluate", {
    expression: "new Promise(done => requestAnimationFrame(() => requestAnimationFrame(done)))",
    awaitPromise: true,
  });
  return tab;
}

async function winWhileLinkLoads(browser, delay) {
  const tab = await makeTable(browser);
  await tab.mouse("mousePressed", 500, 263);
  await tab.mouse("mouseMoved", 500, 111);
  await tab.expect(bend, 152);
  const loading = Tab.open(browser, lowRoad("Low Road"));
  await sleep(delay);
  await tab.mouse("mouseReleased", 500, 111);
  await (await loading).expect(title, "Low Road");
  await tab.expectTables("Low Road,My table 1");
  await tab.expect(`${bend} + ", " + ${count}`, "152, 7 of 7");
  for (const [button, place] of [["Undo", 0], ["My win", 152]]) {
    await tab.click(button);
    await tab.expect(bend, place);
  }
}

async function nudgeWhileLinkLoads(browser) {
  const tab = await makeTable(browser);
  await tab.run(`${peg}.focus()`);
  const loading = Tab.open(browser, lowRoad("Low Road"));
  for (let i = 0; i < 40; i++) {
    await Promise.all([tab.send("Input.dispatchKeyEvent", { type: "keyDown", key: "ArrowUp" }), sleep(20)]);
  }

  await (await loading).expect(title, "Low Road");
  await tab.expectTables("Low Road,My table 1");
  await tab.expect(bend, 40);
  await tab.click("Undo");
  await tab.expect(bend, 0);
}

// Set ROUNDS=10 to try each timing ten times, which takes a few minutes.
try {
  for (let round = 0; round < (process.env.ROUNDS ?? 1); round++) {
    for (const gap of [0, 100]) await inNewBrowser((browser) => openThreeLinks(browser, gap));
    for (const delay of [0, 100, 200, 300]) await inNewBrowser((browser) => winWhileLinkLoads(browser, delay));
    await inNewBrowser(nudgeWhileLinkLoads);
  }
} finally {
  send("Browser.close");
  await once(chromium, "exit");
  server.close();
  await rm(profile, { recursive: true, maxRetries: 10 });
}
