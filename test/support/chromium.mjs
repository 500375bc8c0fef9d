// Opens the built site in Chromium, on the real clock, and works it with real clicks and keys.
import { spawn } from "node:child_process";
import { once } from "node:events";
import { mkdtemp, readFile, rm } from "node:fs/promises";
import { createServer } from "node:http";
import { tmpdir } from "node:os";
import { extname, join } from "node:path";
import { setTimeout as sleep } from "node:timers/promises";

const types = { ".html": "text/html", ".js": "text/javascript" };
const modifierBits = { alt: 1, ctrl: 2, meta: 4, shift: 8 };

// Chromium never answers a command that it has dropped. The slowest answer is a recording.
const answerSeconds = 60;

// The page's content policy loads scripts only from its own site, so the recorder is served there.
async function serveSite() {
  const server = createServer(async (request, reply) => {
    const { pathname } = new URL(request.url, "http://localhost");
    const path = pathname === "/" ? "/index.html" : pathname;
    const folder = path === "/recorder.js" ? import.meta.dirname : process.env.SITE;
    const body = await readFile(join(folder, path)).catch(() => null);
    reply.writeHead(body ? 200 : 404, { "content-type": types[extname(path)] ?? "text/plain" });
    reply.end(body);
  });
  await once(server.listen(0, "127.0.0.1"), "listening");
  return server;
}

// Chromium takes commands on one pipe and answers on another, and quits when they close.
function startChromium(profile) {
  const flags = [
    "--headless",
    "--remote-debugging-pipe",
    "--mute-audio",
    "--autoplay-policy=document-user-activation-required",
    "--disable-background-networking",
    `--user-data-dir=${profile}`,
    ...(process.env.STET_NO_BROWSER_SANDBOX ? ["--no-sandbox"] : []),
  ];
  const program = process.env.CHROME_PATH ?? "chromium";
  const child = spawn(program, flags, { stdio: ["ignore", "ignore", "ignore", "pipe", "pipe"] });
  const exited = once(child, "exit");
  const waiting = new Map();
  let sent = 0;
  let unread = "";
  child.stdio[4].setEncoding("utf8").on("data", (text) => {
    const messages = (unread + text).split("\0");
    unread = messages.pop();
    for (const message of messages.map((json) => JSON.parse(json))) waiting.get(message.id)?.(message);
  });

  async function send(method, params = {}, sessionId) {
    const id = ++sent;
    child.stdio[3].write(JSON.stringify({ id, method, params, sessionId }) + "\0");
    const { result, error } = await Promise.race([
      new Promise((resolve) => waiting.set(id, resolve)),
      sleep(answerSeconds * 1000, { error: { message: `no answer in ${answerSeconds} s` } }, { ref: false }),
    ]);
    if (error) throw new Error(`${method}: ${error.message}`);
    return result;
  }

  async function quit() {
    await send("Browser.close").catch(() => child.kill("SIGKILL"));
    await exited;
  }

  return { send, quit };
}

export async function until(what, condition) {
  const deadline = Date.now() + 20_000;
  while (!(await condition())) {
    if (Date.now() > deadline) throw new Error(`gave up waiting until ${what}`);
    await sleep(20);
  }
}

class Page {
  constructor(browser, sessionId, url) {
    this.browser = browser;
    this.send = (method, params) => browser.send(method, params, sessionId);
    this.url = url;
  }

  async load() {
    await this.send("Page.navigate", { url: this.url });
    await until("the page has loaded", () => this.run(() => document.readyState === "complete"));
  }

  // Opens another tab of the same browser, at the site or at a link to it.
  async openTab(url = this.url) {
    const tab = await attachTab(this.browser, url);
    await tab.load();
    return tab;
  }

  // Calls a function in the page. It can't see this script's variables, only its arguments.
  async run(code, ...args) {
    const { result, exceptionDetails } = await this.send("Runtime.evaluate", {
      expression: `(${code})(...${JSON.stringify(args)})`,
      awaitPromise: true,
      returnByValue: true,
    });
    if (exceptionDetails) throw new Error(exceptionDetails.exception.description);
    return result.value;
  }

  text(selector) {
    return this.run((it) => document.querySelector(it)?.textContent ?? null, selector);
  }

  // A dialog slides or fades in.
  untilStill() {
    return this.run(() => Promise.allSettled(document.getAnimations().map((it) => it.finished)));
  }

  middleOf(selector) {
    return this.run((it) => {
      const element = document.querySelector(it);
      element.scrollIntoView({ block: "center", behavior: "instant" });
      const box = element.getBoundingClientRect();
      return { x: box.x + box.width / 2, y: box.y + box.height / 2 };
    }, selector);
  }

  async click(selector, options) {
    await this.clickAt(await this.middleOf(selector), options);
  }

  async clickAt(point, { button = "left", holding, clickCount = 1 } = {}) {
    const click = { ...point, button, modifiers: modifierBits[holding], clickCount };
    for (const type of ["mousePressed", "mouseReleased"]) {
      await this.send("Input.dispatchMouseEvent", { type, ...click });
    }
  }

  // This uses no pointer, so it also reaches a control that's behind a dialog. It fails if there's
  // no such control, unless that's `optional`.
  async clickByScript(selector, { optional = false } = {}) {
    const isThere = await this.run((it) => {
      const control = document.querySelector(it);
      control?.click();
      return control !== null;
    }, selector);
    if (!isThere && !optional) throw new Error(`there's no ${selector} to click`);
  }

  // Holds the button down through `meanwhile`, and trembles by a pixel before letting go.
  async hold(selector, meanwhile) {
    const { x, y } = await this.middleOf(selector);
    const mouse = (type, x) => this.send("Input.dispatchMouseEvent", { type, x, y, button: "left", clickCount: 1 });
    await mouse("mousePressed", x);
    await meanwhile();
    await mouse("mouseMoved", x + 1);
    await mouse("mouseReleased", x + 1);
  }

  resize(width, height) {
    return this.send("Emulation.setDeviceMetricsOverride", { width, height, deviceScaleFactor: 1, mobile: false });
  }

  // Pauses this browser's sound process, as a busy machine would. The page isn't told.
  async stallSound(milliseconds) {
    const { processInfo } = await this.browser.send("SystemInfo.getProcessInfo");
    const { id } = processInfo.find(({ type }) => type.includes("AudioService"));
    process.kill(id, "SIGSTOP");
    await sleep(milliseconds);
    process.kill(id, "SIGCONT");
  }

  async pressKey(letter) {
    const capital = letter.toUpperCase();
    const key = { key: letter, code: `Key${capital}`, windowsVirtualKeyCode: capital.charCodeAt(0) };
    for (const type of ["keyDown", "keyUp"]) await this.send("Input.dispatchKeyEvent", { type, ...key });
  }
}

async function attachTab(browser, url) {
  const { targetId } = await browser.send("Target.createTarget", { url: "about:blank" });
  const { sessionId } = await browser.send("Target.attachToTarget", { targetId, flatten: true });
  const page = new Page(browser, sessionId, url);
  await page.send("Page.enable");
  return page;
}

// Gives `steps` a first visit to the page. The script `prepare` runs there before the page's own.
export async function visit(prepare, steps) {
  const profile = await mkdtemp(join(tmpdir(), "bowls-"));
  const server = await serveSite();
  const browser = startChromium(profile);
  try {
    const page = await attachTab(browser, `http://127.0.0.1:${server.address().port}/`);
    await page.send("Page.addScriptToEvaluateOnNewDocument", { source: prepare });
    await page.load();
    await steps(page);
  } finally {
    await browser.quit();
    server.close();
    await rm(profile, { recursive: true, force: true, maxRetries: 5 });
  }
}
