// Serves the built site and drives a real Chromium, for the scripts beside this to share.
import assert from "node:assert/strict";
import { spawn } from "node:child_process";
import { once } from "node:events";
import { mkdtemp, readFile, rm } from "node:fs/promises";
import { createServer } from "node:http";
import { tmpdir } from "node:os";
import { extname, join } from "node:path";
import { setTimeout as sleep } from "node:timers/promises";

// The site is meant to work in any folder of its host.
const folder = "/water/";
const types = { ".html": "text/html", ".js": "text/javascript", ".css": "text/css" };

// With no-store, the browser's own cache can't stand in for the page's saved copy.
const server = createServer(async (request, response) => {
  const path = new URL(request.url, home).pathname;
  if (!path.startsWith(folder)) return response.writeHead(404).end();
  const name = path.slice(folder.length) || "index.html";
  const body = await readFile(join(process.env.SITE, name)).catch(() => null);
  const type = types[extname(name)] ?? "application/octet-stream";
  response.writeHead(body ? 200 : 404, { "content-type": type, "cache-control": "no-store" });
  response.end(body);
});

await once(server.listen(0, "127.0.0.1"), "listening");
export const home = `http://127.0.0.1:${server.address().port}${folder}`;

export function stopServer() {
  server.close();
  server.closeAllConnections();
}

// Returns a function that sends a DevTools command to the browser, and waits for its result.
function connect(browser) {
  const waiting = new Map();
  let unread = "";
  browser.stdio[4].setEncoding("utf8").on("data", (text) => {
    const messages = (unread + text).split("\0");
    unread = messages.pop();
    for (const reply of messages.map((json) => JSON.parse(json))) waiting.get(reply.id)?.(reply);
  });

  return async (method, params, sessionId) => {
    const id = waiting.size + 1;
    browser.stdio[3].write(`${JSON.stringify({ id, method, params, sessionId })}\0`);
    const { result, error } = await new Promise((resolve) => waiting.set(id, resolve));
    if (error) throw new Error(`${method} failed: ${error.message}`);
    return result;
  };
}

// A read queues behind the writes that have begun, however slow the disk is.
async function haveWritesEnded() {
  for (const { name } of await indexedDB.databases()) {
    const opening = indexedDB.open(name);
    await new Promise((resolve) => (opening.onsuccess = resolve));
    for (const store of opening.result.objectStoreNames) {
      const reading = opening.result.transaction(store).objectStore(store).count();
      await new Promise((resolve) => (reading.onsuccess = resolve));
    }
  }

  return true;
}

class Tab {
  constructor(send) {
    this.send = send;
  }

  async visit(url) {
    const { errorText } = await this.send("Page.navigate", { url });
    assert.equal(errorText, undefined, `${url} didn't open: ${errorText}`);
  }

  // Runs the function in the page until it returns true.
  async until(what, check, argument) {
    const expression = `(${check})(${JSON.stringify(argument)})`;
    for (let tries = 0; tries < 600; tries++) {
      const { result } = await this.send("Runtime.evaluate", { expression, awaitPromise: true });
      if (result.value === true) return;
      await sleep(50);
    }

    assert.fail(`gave up waiting for ${what}`);
  }

  async waitForSaves() {
    await sleep(2000);
    await this.until("the disk", haveWritesEnded);
  }

  waitForOfflineCopy() {
    return this.until("the page to save a copy of itself", async () => {
      return (await navigator.serviceWorker.getRegistration())?.active?.state === "activated";
    });
  }

  sees(words) {
    return this.until(`"${words}"`, (text) => document.body.textContent.includes(text), words);
  }

  click(label) {
    const press = (text) => {
      const controls = [...document.querySelectorAll("a, button:enabled")];
      const control = controls.find((other) => other.textContent === text);
      control?.click();
      return control !== undefined;
    };
    return this.until(`the control "${label}"`, press, label);
  }

  fillForm(...texts) {
    const fill = (values) => {
      const fields = document.querySelectorAll("dialog :is(input, textarea)");
      fields.forEach((field, i) => {
        field.value = values[i];
        field.dispatchEvent(new Event("input", { bubbles: true }));
      });
      return fields.length > 0;
    };
    return this.until("the form", fill, texts);
  }

  // From the street, this adds a building and goes into it.
  async addBuilding(name, allowedGap, lines) {
    const goIn = (text) => {
      const title = [...document.querySelectorAll("a strong")].find((a) => a.textContent === text);
      title?.click();
      return title !== undefined;
    };
    await this.click("Add a building");
    await this.fillForm(name, allowedGap, lines.join("\n"));
    await this.click("Add");
    await this.until(`"${name}" on the street`, goIn, name);
  }

  async giveNewMeter(final, first) {
    await this.click("New meter");
    await this.fillForm(final, first);
    await this.click("Save");
    await this.sees(`New at ${first}`);
  }

  async enter(...readings) {
    for (const digits of readings) {
      for (const key of [...digits, "Enter"]) await this.click(key);
    }
  }
}

// With `isKilled`, the browser and its helpers get no chance to write anything out at the end.
export async function inChromium(profile, steps, { isKilled = false } = {}) {
  const flags = ["--headless", "--remote-debugging-pipe", "--disable-background-networking"];
  if (process.env.STET_NO_BROWSER_SANDBOX === "1") flags.push("--no-sandbox");
  const program = process.env.CHROME_PATH ?? "chromium";
  const browser = spawn(program, [...flags, `--user-data-dir=${profile}`], {
    stdio: ["ignore", "ignore", "ignore", "pipe", "pipe"],
    timeout: 120_000,
    detached: isKilled,
  });
  const exited = once(browser, "exit");
  const send = connect(browser);
  const openTab = async () => {
    const { targetId } = await send("Target.createTarget", { url: "about:blank" });
    const { sessionId } = await send("Target.attachToTarget", { targetId, flatten: true });
    return new Tab((method, params) => send(method, params, sessionId));
  };

  try {
    return await steps(await openTab(), openTab);
  } finally {
    if (isKilled) process.kill(-browser.pid, "SIGKILL");
    else send("Browser.close");
    await exited;
  }
}

// Lends `steps` a new browser profile, and cleans up after it.
export async function withProfile(steps) {
  const profile = await mkdtemp(join(tmpdir(), "water-tally-"));
  try {
    await steps(profile);
  } finally {
    stopServer();
    await rm(profile, { recursive: true, force: true, maxRetries: 10 });
  }
}
