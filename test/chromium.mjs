// Drives the built site in Chromium, for what test_tabs can't do: a finger that has a width, a
// stylus, forced colors, and reading the screen's pixels.
import { spawn } from "node:child_process";
import { once } from "node:events";
import { mkdtemp, readFile, rm } from "node:fs/promises";
import { createServer } from "node:http";
import { tmpdir } from "node:os";
import { extname, join } from "node:path";

const types = { ".html": "text/html", ".js": "text/javascript", ".svg": "image/svg+xml" };

// The first 12 roofs of the sample game in site/src/playing.tests.
export const twelveRoofs = {
  town: 7,
  moves: [
    [0, "barn", false], [1, "gable", false], [4, "saltbox", true], [2, "cottage", true],
    [8, "catslide", false], [9, "catslide", true], [5, "saltbox", true], [3, "lean_to", false],
    [15, "gable", false], [7, "lean_to", false], [18, "lean_to", true], [19, "barn", false],
  ].map(([site, shape, is_flipped]) => ({ site, roof: { shape, is_flipped } })),
};

export const sleep = (milliseconds) => new Promise((wake) => setTimeout(wake, milliseconds));

async function serveSite() {
  const server = createServer(async (request, response) => {
    const path = request.url === "/" ? "/index.html" : request.url;
    const body = await readFile(join(process.env.SITE, path)).catch(() => undefined);
    response.writeHead(body ? 200 : 404, { "content-type": types[extname(path)] ?? "text/plain" });
    response.end(body);
  });
  await once(server.listen(0, "127.0.0.1"), "listening");
  return server;
}

// Gives a function that sends one command of the DevTools protocol, and waits for its answer.
function connect(browser) {
  const waiting = new Map();
  let unread = "", lastId = 0;
  browser.stdio[4].setEncoding("utf8").on("data", (chunk) => {
    const messages = (unread + chunk).split("\0");
    unread = messages.pop();
    for (const { id, result, error } of messages.map((text) => JSON.parse(text))) {
      if (error) waiting.get(id)?.reject(new Error(error.message));
      else waiting.get(id)?.resolve(result);
    }
  });

  return (method, params, sessionId) => new Promise((resolve, reject) => {
    waiting.set(++lastId, { resolve, reject });
    browser.stdio[3].write(JSON.stringify({ id: lastId, method, params, sessionId }) + "\0");
  });
}

class Tab {
  constructor(send, address) { Object.assign(this, { send, address }); }

  // Calls a function in the page, and gives its result.
  async run(code, ...values) {
    const expression = `(${code})(...${JSON.stringify(values)})`;
    const { result, exceptionDetails } =
      await this.send("Runtime.evaluate", { expression, awaitPromise: true, returnByValue: true });
    if (exceptionDetails) throw new Error(exceptionDetails.exception.description);
    return result.value;
  }

  async open(town, { width, height, hasTouch = false, isWindy = true, media = {} }) {
    const features = Object.entries(media).map(([name, value]) => ({ name, value }));
    await this.send("Emulation.setEmulatedMedia", { features });
    await this.send("Emulation.setTouchEmulationEnabled", { enabled: hasTouch });
    await this.send("Emulation.setDeviceMetricsOverride",
      { width, height, deviceScaleFactor: 1, mobile: hasTouch });
    await this.visit("/icon.svg", "svg");
    await this.run((town, isWindy) => {
      localStorage.clear();
      localStorage.setItem("square-houses.town", JSON.stringify(town));
      localStorage.setItem("square-houses.wind", isWindy);
    }, town, isWindy);
    await this.visit("/", ".house");
  }

  async visit(path, selector) {
    await this.send("Page.navigate", { url: this.address + path });
    while (!await this.run((it) => document.querySelector(it) !== null, selector)) await sleep(20);
  }

  texts(selector) {
    return this.run((it) => [...document.querySelectorAll(it)].map((e) => e.textContent), selector);
  }

  box(selector) {
    return this.run((it) => document.querySelector(it).getBoundingClientRect().toJSON(), selector);
  }
}

// Gives `work` a tab, and closes the browser afterward, or after five minutes.
export async function withTab(work) {
  const server = await serveSite();
  const profile = await mkdtemp(join(tmpdir(), "square-houses-"));
  const browser = spawn(
    process.env.CHROME_PATH || "chromium",
    ["--headless", "--no-sandbox", "--remote-debugging-pipe", `--user-data-dir=${profile}`],
    { stdio: ["ignore", "ignore", "ignore", "pipe", "pipe"], timeout: 300_000 },
  );
  const ended = once(browser, "close");
  const send = connect(browser);

  async function drive() {
    const { targetId } = await send("Target.createTarget", { url: "about:blank" });
    const { sessionId } = await send("Target.attachToTarget", { targetId, flatten: true });
    const address = `http://127.0.0.1:${server.address().port}`;
    await work(new Tab((method, params) => send(method, params, sessionId), address));
  }

  try {
    await Promise.race([drive(), ended.then(() => { throw new Error("Chromium has stopped"); })]);
  } finally {
    browser.kill();
    server.close();
    await ended;
    await rm(profile, { recursive: true, force: true, maxRetries: 5 });
  }
}
