// The built page in Chromium, for the two things that Stet's test tabs can't set: a contrast theme,
// and the size of the browser's text.
import { spawn } from "node:child_process";
import { once } from "node:events";
import { mkdtemp, readFile, rm } from "node:fs/promises";
import { createServer } from "node:http";
import { tmpdir } from "node:os";
import { extname, join } from "node:path";

export const classic = ["shorter_nose", "level_back", "legs_in_proportion"];

export function clubOf(clauses, rides) {
  return { breed: "Test Hound", seed: 1, standard: { clauses }, rides };
}

const types = { ".html": "text/html", ".js": "text/javascript", ".svg": "image/svg+xml" };

async function serve(request, response) {
  const path = new URL(request.url, "http://site").pathname.replace(/\/$/, "/index.html");
  const body = await readFile(join(process.env.SITE, path)).catch(() => null);
  response.writeHead(body ? 200 : 404, { "content-type": types[extname(path)] ?? "text/plain" });
  response.end(body);
}

// Returns a function that sends one command of the DevTools protocol, and waits for its answer.
function connect(chromium) {
  const waiting = new Map();
  let unread = "", sent = 0;
  chromium.stdio[4].setEncoding("utf8").on("data", (text) => {
    const messages = (unread + text).split("\0");
    unread = messages.pop();
    for (const message of messages.map((it) => JSON.parse(it))) waiting.get(message.id)?.(message);
  });

  return (method, params = {}, sessionId) => new Promise((resolve, reject) => {
    waiting.set(++sent, ({ result, error }) =>
      error ? reject(new Error(`${method}: ${error.message}`)) : resolve(result));
    chromium.stdio[3].write(JSON.stringify({ id: sent, method, params, sessionId }) + "\0");
  });
}

class Tab {
  constructor(send, origin) { Object.assign(this, { send, origin }); }

  // Calls a function in the page. It can only use its arguments.
  async run(code, ...args) {
    const expression = `(${code})(...${JSON.stringify(args)})`;
    const { result, exceptionDetails } =
      await this.send("Runtime.evaluate", { expression, awaitPromise: true, returnByValue: true });
    if (exceptionDetails) throw new Error(exceptionDetails.exception.description);
    return result.value;
  }

  async waitFor(selector) {
    for (let tries = 0; tries < 1000; tries++) {
      const isThere = await this.run((it) => document.querySelector(it) !== null, selector);
      if (isThere) return this.settle();
      await new Promise((resolve) => setTimeout(resolve, 30));
    }
    throw new Error(`${selector} never appeared`);
  }

  // Lets the page draw, and ends the transitions that would make one picture differ from the next.
  settle() {
    return this.run(async () => {
      await new Promise((resolve) => requestAnimationFrame(() => requestAnimationFrame(resolve)));
      for (const animation of document.getAnimations()) {
        if (animation.effect.getTiming().iterations === Infinity) animation.cancel();
        else animation.finish();
      }
    });
  }

  // Opens the page with this in its storage, which is the lobby if it has no club.
  async open(saved) {
    await this.send("Page.navigate", { url: `${this.origin}/icon.svg` });
    await this.waitFor("svg:root");
    await this.run((it) => localStorage.setItem("breed-standard", it), JSON.stringify(saved));
    await this.send("Page.navigate", { url: this.origin });
    await this.waitFor("main");
  }

  // Clicks the button with these words, as a pointer would, so nothing may be covering it.
  async click(words) {
    const point = await this.run((words) => {
      const button = [...document.querySelectorAll("button, [role=tab]")]
        .find((it) => it.textContent.trim() === words);
      button.scrollIntoView({ block: "center", inline: "nearest" });
      const box = button.getBoundingClientRect();
      const [x, y] = [box.x + box.width / 2, box.y + box.height / 2];
      if (!button.contains(document.elementFromPoint(x, y))) throw new Error(`${words} is covered`);
      return { x, y };
    }, words);
    for (const type of ["mousePressed", "mouseReleased"]) {
      await this.send("Input.dispatchMouseEvent", { type, ...point, button: "left", clickCount: 1 });
    }
    await this.send("Input.dispatchMouseEvent", { type: "mouseMoved", x: 0, y: 0 });
    await this.settle();
  }

  // `theme` is "light" or "dark" for a contrast theme, and `text` is in pixels.
  async setDevice({ width, height = 900, text = 16, theme }) {
    await this.send("Emulation.setDeviceMetricsOverride",
      { width, height, deviceScaleFactor: 1, mobile: false });
    await this.send("Page.setFontSizes", { fontSizes: { standard: text } });
    await this.send("Emulation.setEmulatedMedia", {
      features: [
        { name: "forced-colors", value: theme ? "active" : "none" },
        { name: "prefers-color-scheme", value: theme ?? "light" },
        { name: "prefers-reduced-motion", value: "reduce" },
      ],
    });
  }
}

// Runs `work` with a tab, and with `expect(isRight, complaint)`, which fails the script if it isn't.
export async function inChromium(work) {
  const server = createServer(serve).listen(0, "127.0.0.1");
  const profile = await mkdtemp(join(tmpdir(), "breed-standard-"));

  // Root can't have Chromium's sandbox. Anyone else keeps it.
  const chromium = spawn(process.env.CHROME_PATH || process.env.CHROME || "chromium", [
    ...(process.getuid() === 0 ? ["--no-sandbox"] : []),
    "--headless", "--disable-gpu", "--disable-lcd-text", "--hide-scrollbars",
    "--disable-background-networking", "--remote-debugging-pipe", `--user-data-dir=${profile}`,
  ], { stdio: ["ignore", "ignore", "ignore", "pipe", "pipe"], timeout: 600_000 });
  const send = connect(chromium);
  const ended = once(chromium, "exit");

  function expect(isRight, complaint) {
    if (isRight) return;
    console.error(complaint);
    process.exitCode = 1;
  }

  async function visit() {
    const { targetId } = await send("Target.createTarget", { url: "about:blank" });
    const { sessionId } = await send("Target.attachToTarget", { targetId, flatten: true });
    const origin = `http://127.0.0.1:${server.address().port}`;
    await work(new Tab((method, params) => send(method, params, sessionId), origin), expect);
  }

  try {
    await Promise.race([visit(), ended.then(() => { throw new Error("Chromium stopped"); })]);
  } finally {
    server.close();
    if (chromium.exitCode === null) send("Browser.close");
    await ended;
    await rm(profile, { recursive: true, force: true, maxRetries: 5 });
  }
}
