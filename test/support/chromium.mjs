// Drives the built page in Chromium, for what a page test can't set up.
import { spawn } from "node:child_process";
import { once } from "node:events";
import { mkdtemp, readFile, rm } from "node:fs/promises";
import { createServer } from "node:http";
import { tmpdir } from "node:os";
import { extname, join } from "node:path";
import { setTimeout as sleep } from "node:timers/promises";

const types = { ".html": "text/html", ".js": "text/javascript", ".css": "text/css" };
const timeLimit = 300_000;

// Serves the site, and calls `use` with a tab that's open on it. It's all stopped afterward.
export async function withTab(use) {
  const server = createServer(async (request, response) => {
    const path = new URL(request.url, "http://localhost").pathname.replace(/\/$/, "/index.html");
    const body = await readFile(join(process.env.SITE, path)).catch(() => null);
    response.writeHead(body ? 200 : 404, { "content-type": types[extname(path)] ?? "" }).end(body);
  });
  await once(server.listen(0, "127.0.0.1").unref(), "listening");

  const profile = await mkdtemp(join(tmpdir(), "seven-bridges-"));
  const browser = spawn(
    process.env.CHROME || process.env.CHROME_PATH || "chromium",
    ["--headless", "--no-sandbox", "--remote-debugging-pipe", `--user-data-dir=${profile}`],
    { stdio: ["ignore", "ignore", "ignore", "pipe", "pipe"], timeout: timeLimit },
  );
  const exit = once(browser, "exit");
  const call = connect(browser);
  try {
    const { targetId } = await call("Target.createTarget", { url: "about:blank" });
    const { sessionId } = await call("Target.attachToTarget", { targetId, flatten: true });
    const tab = new Tab((method, params) => call(method, params, sessionId));
    await tab.call("Page.navigate", { url: `http://127.0.0.1:${server.address().port}/` });
    while (!await tab.run(() => !!document.querySelector(".game")).catch(() => false)) await sleep(50);
    await use(tab);
  } finally {
    call("Browser.close");
    await exit;
    await rm(profile, { recursive: true, force: true, maxRetries: 5 });
  }
}

// Returns a function that calls a method of the DevTools protocol.
function connect(browser) {
  const waiting = new Map();
  let lastId = 0, unread = "";
  browser.stdio[4].setEncoding("utf8").on("data", text => {
    const messages = (unread + text).split("\0");
    unread = messages.pop();
    for (const { id, result, error } of messages.map(message => JSON.parse(message))) {
      if (error) waiting.get(id).reject(new Error(error.message));
      else waiting.get(id)?.resolve(result);
    }
  });

  return (method, params, sessionId) => new Promise((resolve, reject) => {
    waiting.set(++lastId, { resolve, reject });
    browser.stdio[3].write(JSON.stringify({ id: lastId, method, params, sessionId }) + "\0");
  });
}

class Tab {
  constructor(call) { this.call = call; }

  // Runs a function in the page, so it can use nothing from here but its arguments.
  async run(code, ...values) {
    const { result, exceptionDetails } = await this.call("Runtime.evaluate", {
      expression: `(${code})(...${JSON.stringify(values)})`,
      awaitPromise: true,
      returnByValue: true,
    });
    if (exceptionDetails) throw new Error(exceptionDetails.exception.description);
    return result.value;
  }

  // Clicks the first match whose label has these words, once there is one.
  click(selector, words = "") {
    return this.run(async (selector, words) => {
      for (let frame = 0; frame < 300; frame++) {
        await new Promise(requestAnimationFrame);
        const match = [...document.querySelectorAll(selector)]
          .find(element => (element.ariaLabel ?? element.textContent).includes(words));
        if (match) return match.click();
      }
      throw new Error(`there is no ${selector} with "${words}"`);
    }, selector, words);
  }

  // Takes a picture once the page has stopped moving. Code in the page can then call
  // `window[name](box)`, for the luminance of each pixel in that box.
  async photograph(name) {
    await this.run(async () => {
      await new Promise(requestAnimationFrame);
      const ending = document.getAnimations().filter(it => it.effect.getTiming().iterations === 1);
      await Promise.allSettled(ending.map(animation => animation.finished));
    });
    const { data } = await this.call("Page.captureScreenshot");
    await this.run(async (name, data) => {
      const picture = await createImageBitmap(new Blob([Uint8Array.from(atob(data), c => c.charCodeAt())]));
      const pen = new OffscreenCanvas(picture.width, picture.height).getContext("2d");
      pen.drawImage(picture, 0, 0);
      const linear = byte => byte <= 10 ? byte / 255 / 12.92 : ((byte / 255 + 0.055) / 1.055) ** 2.4;
      window[name] = ({ x, y, width, height }) => {
        const bytes = pen.getImageData(...[x, y, width, height].map(n => n * devicePixelRatio)).data;
        return Array.from({ length: bytes.length / 4 }, (_, i) =>
          0.2126 * linear(bytes[4 * i]) + 0.7152 * linear(bytes[4 * i + 1]) + 0.0722 * linear(bytes[4 * i + 2]));
      };
    }, name, data);
  }
}
