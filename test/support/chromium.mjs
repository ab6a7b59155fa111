// Serves the built site on the loopback address, and drives it by Chromium's DevTools protocol.
import { spawn } from "node:child_process";
import { once } from "node:events";
import { mkdtemp, readFile, rm } from "node:fs/promises";
import { createServer } from "node:http";
import { tmpdir } from "node:os";
import { extname, join } from "node:path";

const types = { ".html": "text/html", ".css": "text/css", ".js": "text/javascript" };

async function serve(site) {
  const server = createServer(async (request, response) => {
    const path = new URL(request.url, "http://site").pathname;
    const file = join(site, path === "/" ? "index.html" : path);
    const body = await readFile(file).catch(() => null);
    response.writeHead(body ? 200 : 404, { "content-type": types[extname(file)] ?? "text/plain" });
    response.end(body);
  });
  await once(server.listen(0, "127.0.0.1"), "listening");
  return server;
}

// Returns a function that sends one command, and waits for its answer.
function connect(chromium) {
  const waiting = new Map();
  let unread = "";
  let lastId = 0;
  chromium.stdio[4].setEncoding("utf8").on("data", text => {
    const messages = (unread + text).split("\0");
    unread = messages.pop();
    for (const message of messages.map(JSON.parse)) waiting.get(message.id)?.(message);
  });

  return async (method, params = {}, sessionId) => {
    const id = ++lastId;
    chromium.stdio[3].write(JSON.stringify({ id, method, params, sessionId }) + "\0");
    const { result, error } = await new Promise(resolve => waiting.set(id, resolve));
    if (error) throw new Error(`${method}: ${error.message}`);
    return result;
  };
}

// A function goes to the page as text, so it can use only its arguments. Those are plain values, or
// other such functions.
function writeCall(code, args) {
  return `(${code})(${args.map(it => (typeof it === "function" ? it : JSON.stringify(it)))})`;
}

// This runs in the page. A control is named by its words or its square, or is { selector, index }.
function findControl(target) {
  if (target.selector) return document.querySelectorAll(target.selector)[target.index];
  const controls = [...document.querySelectorAll("button, label")];
  return controls.find(it => [it.textContent, it.ariaLabel, it.dataset.mark].includes(target));
}

class Tab {
  constructor(send, origin) {
    Object.assign(this, { send, origin });
  }

  // Runs a function in the page.
  async run(code, ...args) {
    const { result, exceptionDetails } = await this.send("Runtime.evaluate", {
      expression: writeCall(code, args),
      awaitPromise: true,
      returnByValue: true,
    });
    if (exceptionDetails) throw new Error(exceptionDetails.exception.description);
    return result.value;
  }

  // Runs a function in each page that's visited from now on, before the page's own script.
  async runInEveryPage(code, ...args) {
    await this.send("Page.enable");
    await this.send("Page.addScriptToEvaluateOnNewDocument", { source: writeCall(code, args) });
  }

  resize(width, height, deviceScaleFactor = 1) {
    const metrics = { width, height, deviceScaleFactor, mobile: false };
    return this.send("Emulation.setDeviceMetricsOverride", metrics);
  }

  async visit(address) {
    await this.send("Page.navigate", { url: this.origin + address });
    await this.run(async () => {
      while (!document.querySelector("canvas")) await new Promise(requestAnimationFrame);
    });
  }

  // Opens the page again with just these texts in its storage, beside any that it's told to spare.
  async openWith(texts, sparedKeys = []) {
    await this.run((texts, sparedKeys) => {
      for (const key of Object.keys(localStorage)) {
        if (!sparedKeys.includes(key)) localStorage.removeItem(key);
      }

      Object.assign(localStorage, texts);
    }, texts, sparedKeys);
    await this.visit("/");
  }

  // Opens the page on a saved match, which is between friends unless there's an opponent.
  resume(notation, opponent = null) {
    return this.openWith({ match: JSON.stringify({ opponent, notation }) });
  }

  // Sets off each control in turn, with no pointer.
  async use(...targets) {
    for (const target of targets) {
      await this.run(async (findControl, target) => {
        findControl(target).click();
        await new Promise(requestAnimationFrame);
      }, findControl, target);
    }
  }

  // Brings a control into view, and gives a point of the window that's on it. `across` and `down`
  // run from 0 at its top left corner to 1 at its bottom right.
  async pointOn(target, { across = 0.5, down = 0.5 } = {}) {
    const { x, y, width, height } = await this.run((findControl, target) => {
      const control = findControl(target);
      control.scrollIntoView({ block: "nearest" });
      return control.getBoundingClientRect().toJSON();
    }, findControl, target);
    return { x: x + width * across, y: y + height * down };
  }

  // Clicks or taps a point of the window, so many milliseconds after the last time. The events
  // carry their own times, so a slow machine can't stretch the gap.
  async press({ x, y }, { isTouch = false, after = 1000, clickCount = 1 } = {}) {
    this.pressedAt = (this.pressedAt ?? Date.now()) + after;
    const [down, up] = [0, 40].map(it => ({ timestamp: (this.pressedAt + it) / 1000 }));
    if (isTouch) {
      const touch = event => this.send("Input.dispatchTouchEvent", event);
      const finger = { x, y, radiusX: 12, radiusY: 12 };
      await touch({ ...down, type: "touchStart", touchPoints: [finger] });
      await touch({ ...up, type: "touchEnd", touchPoints: [] });
    } else {
      const mouse = event => this.send("Input.dispatchMouseEvent", { x, y, ...event });
      await mouse({ ...down, type: "mouseMoved" });
      await mouse({ ...down, type: "mousePressed", button: "left", clickCount });
      await mouse({ ...up, type: "mouseReleased", button: "left", clickCount });
    }

    await this.run(() => new Promise(requestAnimationFrame));
  }

  async pressEscape() {
    const key = { key: "Escape", code: "Escape", windowsVirtualKeyCode: 27 };
    for (const type of ["keyDown", "keyUp"]) {
      await this.send("Input.dispatchKeyEvent", { type, ...key });
      await this.run(() => new Promise(requestAnimationFrame));
    }
  }

  // Moves the ballet's slider, which stops it after so many turns.
  seek(turns) {
    return this.run(async turns => {
      while (!document.querySelector("[type=range]")) await new Promise(requestAnimationFrame);

      const slider = document.querySelector("[type=range]");
      slider.value = turns;
      slider.dispatchEvent(new Event("input", { bubbles: true }));
    }, turns);
  }

  texts(selector) {
    return this.run(it => [...document.querySelectorAll(it)].map(it => it.textContent), selector);
  }
}

// The tab starts on the page, with nothing saved.
export async function withTab(use, moreFlags = []) {
  const server = await serve(process.env.SITE);
  const profile = await mkdtemp(join(tmpdir(), "shadow-"));
  const flags = ["--headless", "--disable-gpu", "--remote-debugging-pipe", ...moreFlags];
  if (process.env.STET_NO_BROWSER_SANDBOX === "1") flags.push("--no-sandbox");
  const chromium = spawn(
    process.env.CHROME_PATH ?? process.env.CHROME ?? "chromium",
    [...flags, `--user-data-dir=${profile}`],
    { stdio: ["ignore", "ignore", "ignore", "pipe", "pipe"], timeout: 300_000 },
  );
  const exit = once(chromium, "exit");
  const send = connect(chromium);
  try {
    const { targetId } = await send("Target.createTarget", { url: "about:blank" });
    const { sessionId } = await send("Target.attachToTarget", { targetId, flatten: true });
    const origin = `http://127.0.0.1:${server.address().port}`;
    const tab = new Tab((method, params) => send(method, params, sessionId), origin);
    await tab.visit("/");
    await use(tab);
  } finally {
    send("Browser.close");
    await exit;
    server.close();
    await rm(profile, { recursive: true, force: true, maxRetries: 5 });
  }
}
