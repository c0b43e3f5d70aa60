// Opens the built site in Chromium, for the settings that a page test can't change.
import { spawn } from "node:child_process";
import { once } from "node:events";
import { mkdtemp, readFile, rm } from "node:fs/promises";
import { createServer } from "node:http";
import { tmpdir } from "node:os";
import { extname, join } from "node:path";

const types = { ".html": "text/html", ".js": "text/javascript", ".css": "text/css" };

async function serve(folder) {
  const server = createServer(async (request, response) => {
    const path = request.url === "/" ? "/index.html" : request.url;
    const body = await readFile(join(folder, path)).catch(() => null);
    response.writeHead(body ? 200 : 404, { "content-type": types[extname(path)] ?? "text/plain" });
    response.end(body);
  });

  await once(server.listen(0, "127.0.0.1"), "listening");
  return server;
}

// Returns a function that sends a DevTools command, and waits for its result.
function connect(browser) {
  const replies = [];
  let unread = "";
  browser.stdio[4].setEncoding("utf8").on("data", text => {
    const messages = (unread + text).split("\0");
    unread = messages.pop();
    for (const message of messages.map(JSON.parse)) replies[message.id]?.(message);
  });

  return (method, params = {}, sessionId) => new Promise((resolve, reject) => {
    const id = replies.length;
    replies.push(({ result, error }) => error ? reject(Error(`${method}: ${error.message}`)) : resolve(result));
    browser.stdio[3].write(JSON.stringify({ id, method, params, sessionId }) + "\0");
  });
}

class Tab {
  constructor(send, address) { Object.assign(this, { send, address }); }

  // Calls a function in the page. It can use nothing from here but its arguments.
  async run(code, ...values) {
    const expression = `(${code})(...${JSON.stringify(values)})`;
    const reply = await this.send("Runtime.evaluate", { expression, awaitPromise: true, returnByValue: true });
    if (reply.exceptionDetails) throw Error(reply.exceptionDetails.exception.description);
    return reply.result.value;
  }

  async waitFor(selector) {
    while (!await this.run(selector => document.querySelector(selector) !== null, selector)) await this.frame();
  }

  frame() { return this.run(() => new Promise(requestAnimationFrame)); }

  // Starts from this save, with nothing else stored.
  async open(save = {}) {
    await this.send("Page.navigate", { url: `${this.address}/licenses.txt` });
    await this.run(save => { localStorage.clear(); localStorage.game = JSON.stringify(save); }, save);
    await this.send("Page.navigate", { url: this.address });
    await this.waitFor(".lane");
  }

  // The target is a button's label, or else a selector.
  press(target) {
    return this.run(target => {
      const buttons = [...document.querySelectorAll("button")];
      const button = buttons.find(it => (it.ariaLabel ?? it.textContent) === target);
      (button ?? document.querySelector(target)).click();
    }, target);
  }

  text(selector) { return this.run(selector => document.querySelector(selector).textContent, selector); }

  resize(width, height) {
    return this.send("Emulation.setDeviceMetricsOverride", { width, height, deviceScaleFactor: 1, mobile: false });
  }

  setTextSize(pixels) { return this.send("Page.setFontSizes", { fontSizes: { standard: pixels } }); }

  // The charts stand still, so that each frame is the same as the last.
  setMedia(features = {}) {
    const all = Object.entries({ "prefers-reduced-motion": "reduce", ...features });
    return this.send("Emulation.setEmulatedMedia", { features: all.map(([name, value]) => ({ name, value })) });
  }
}

// Gives `test` a tab. It returns a list of faults, and the script fails if there are any.
export async function check(test) {
  const server = await serve(process.env.SITE);
  const profile = await mkdtemp(join(tmpdir(), "prophecy-"));

  // If only part of a tile is painted again, its edges may be smoothed a little differently.
  const flags = ["--headless", "--remote-debugging-pipe", "--hide-scrollbars", "--disable-partial-raster", `--user-data-dir=${profile}`];

  // Chromium's sandbox doesn't start as root, and all that it loads here is this site.
  if (process.getuid?.() === 0) flags.push("--no-sandbox");
  const program = process.env.CHROME_PATH ?? process.env.CHROME ?? "chromium";
  const browser = spawn(program, flags, { stdio: ["ignore", "ignore", "ignore", "pipe", "pipe"], timeout: 300_000 });
  const ended = once(browser, "exit");
  const send = connect(browser);

  async function run() {
    const { targetId } = await send("Target.createTarget", { url: "about:blank" });
    const { sessionId } = await send("Target.attachToTarget", { targetId, flatten: true });
    const tab = new Tab((method, params) => send(method, params, sessionId), `http://127.0.0.1:${server.address().port}`);
    await tab.send("Page.enable");
    await tab.setMedia();
    return test(tab);
  }

  try {
    const faults = await Promise.race([run(), ended.then(() => ["Chromium ended before the test did"])]);
    for (const fault of faults) console.error(fault);
    process.exitCode = faults.length === 0 ? 0 : 1;
  } finally {
    send("Browser.close");
    await ended;
    server.close();
    await rm(profile, { recursive: true, maxRetries: 5 });
  }
}
