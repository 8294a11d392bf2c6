#!/usr/bin/env node
// Kills a real Chromium soon after a yard is cleared, which a page test can't do, and starts it
// again to see that the stars and ticks are still there.
import assert from "node:assert/strict";
import { spawn, spawnSync } from "node:child_process";
import { once } from "node:events";
import fs from "node:fs";
import http from "node:http";
import os from "node:os";
import path from "node:path";
import { setTimeout as sleep } from "node:timers/promises";

const { SITE, SKIP_FILE, CHROME, CHROME_PATH, STET_NO_BROWSER_SANDBOX } = process.env;
const chromium = [CHROME, CHROME_PATH, "chromium", "chromium-browser", "google-chrome"]
  .find((name) => name && spawnSync(name, ["--version"]).status === 0);
if (!chromium) {
  fs.writeFileSync(SKIP_FILE, "There's no Chromium to kill.");
  process.exit(0);
}

const types = { ".html": "text/html", ".js": "text/javascript", ".css": "text/css" };
const server = http.createServer((request, response) => {
  const { pathname } = new URL(request.url, "http://127.0.0.1");
  const file = path.join(SITE, pathname === "/" ? "index.html" : pathname);
  fs.readFile(file, (error, body) => {
    response.writeHead(error ? 404 : 200, { "content-type": types[path.extname(file)] ?? "" });
    response.end(body);
  });
});
await once(server.listen(0, "127.0.0.1"), "listening");

// Starts Chromium with one tab, runs the steps there, and kills all of its processes at once.
async function runAndKill(profile, steps) {
  const flags = ["--headless", "--remote-debugging-pipe", `--user-data-dir=${profile}`];
  if (STET_NO_BROWSER_SANDBOX) flags.push("--no-sandbox");
  const stdio = ["ignore", "ignore", "ignore", "pipe", "pipe"];
  const browser = spawn(chromium, flags, { stdio, detached: true });
  const exited = once(browser, "exit");
  const waiting = new Map();
  let lastId = 0, unread = "";
  browser.stdio[4].setEncoding("utf8").on("data", (chunk) => {
    const messages = (unread + chunk).split("\0");
    unread = messages.pop();
    for (const message of messages.map((it) => JSON.parse(it))) waiting.get(message.id)?.(message.result);
  });

  const send = (method, params, sessionId) => new Promise((resolve) => {
    waiting.set(++lastId, resolve);
    browser.stdio[3].write(JSON.stringify({ id: lastId, method, params, sessionId }) + "\0");
  });

  try {
    const { targetId } = await send("Target.createTarget", { url: "about:blank" });
    const { sessionId } = await send("Target.attachToTarget", { targetId, flatten: true });
    await steps(tabOf((method, params) => send(method, params, sessionId)));
  } finally {
    process.kill(-browser.pid, "SIGKILL");
    await exited;
  }
}

function tabOf(send) {
  // Waits for an expression to have this value, for long enough to suit a busy machine.
  async function expect(expression, wanted) {
    let value;
    for (let tries = 0; tries < 200; tries++) {
      value = (await send("Runtime.evaluate", { expression }))?.result.value;
      if (value === wanted) return;
      await sleep(100);
    }

    assert.equal(value, wanted, `${expression} is ${value}, and not ${wanted}`);
  }

  const expectText = (selector, text) => expect(`document.querySelector("${selector}")?.textContent`, text);

  return {
    expect,
    expectText,
    async visit(yard, name) {
      await send("Page.navigate", { url: `http://127.0.0.1:${server.address().port}/?yard=${yard}` });
      await expectText(".masthead h2", name);
    },
    async press(...keys) {
      for (const key of keys) {
        for (const type of ["keyDown", "keyUp"]) await send("Input.dispatchKeyEvent", { type, key });
      }
    },
    click: (label) => expect(
      `[...document.querySelectorAll("button, [role=tab]")]
        .find((it) => (it.ariaLabel ?? it.textContent) === "${label}").click() ?? true`,
      true,
    ),
  };
}

async function killAfter(seconds) {
  const profile = fs.mkdtempSync(path.join(os.tmpdir(), "yard-"));
  try {
    await runAndKill(profile, async (tab) => {
      // Chromium writes this first save to disk after five seconds, and then none for a minute.
      await tab.visit(2, "Teatime Halt");
      await tab.press("b", "ArrowLeft");
      await tab.expectText(".score dd", "1");
      await sleep(7000);
      await tab.visit(1, "First Coupling");
      await tab.press("b", "c", "a", "ArrowLeft");
      await tab.expectText(".score dd", "3");
      await sleep(seconds * 1000);
    });

    await runAndKill(profile, async (tab) => {
      await tab.visit(3, "Harbor Sidings");
      await tab.click("Yards");
      await tab.expect(`document.querySelector(".yard-card .stars")?.ariaLabel`, "3 of 3 stars");
      await tab.click("Close");
      await tab.click("Word list");
      await tab.click("The whole list");
      await tab.expectText("dialog p", "Your trains have delivered 3 of these 433 compounds.");
      await tab.expect(
        `[...document.querySelectorAll(".delivered")].map((it) => it.textContent).join(" ")`,
        "firehouse ✓ housework ✓ workshop ✓",
      );
    });
  } finally {
    fs.rmSync(profile, { recursive: true, force: true, maxRetries: 5 });
  }
}

const outcomes = await Promise.allSettled([killAfter(5), killAfter(20)]);
server.close();
for (const { reason } of outcomes) if (reason) console.error(reason.message);
process.exit(outcomes.some((it) => it.reason) ? 1 : 0);
