// Opens the built site in Chromium. It's for what a page test can't set: the browser's font, and
// the place of a key.
import { spawn } from "node:child_process";
import { once } from "node:events";
import fs from "node:fs";
import http from "node:http";
import os from "node:os";
import path from "node:path";

const types = { ".html": "text/html", ".js": "text/javascript", ".svg": "image/svg+xml" };

async function serve(site) {
  const server = http.createServer((request, response) => {
    const file = path.join(site, request.url === "/" ? "index.html" : request.url);
    if (!fs.existsSync(file)) return response.writeHead(404).end();
    response.setHeader("content-type", types[path.extname(file)] ?? "text/plain");
    response.end(fs.readFileSync(file));
  });
  await once(server.listen(0, "127.0.0.1"), "listening");
  return server;
}

function findChromium() {
  const names = ["chromium", "chromium-browser", "google-chrome", "chrome-headless-shell"];
  const onPath = process.env.PATH.split(":").flatMap(dir => names.map(it => path.join(dir, it)));
  const found = process.env.CHROME ?? process.env.CHROME_PATH ?? onPath.find(fs.existsSync);
  if (!found) throw new Error("Chromium isn't on PATH, and CHROME_PATH isn't set.");
  return found;
}

// Returns a function that sends a DevTools command, and waits for its answer.
function connect(browser) {
  const waiting = new Map();
  let lastId = 0, unread = "";
  browser.stdio[4].setEncoding("utf8").on("data", text => {
    const messages = (unread + text).split("\0");
    unread = messages.pop();
    for (const message of messages.map(it => JSON.parse(it))) waiting.get(message.id)?.(message);
  });
  return (method, params, sessionId) => new Promise((resolve, reject) => {
    waiting.set(++lastId, ({ error, result }) =>
      error ? reject(new Error(`${method}: ${error.message}`)) : resolve(result));
    browser.stdio[3].write(JSON.stringify({ id: lastId, method, params, sessionId }) + "\0");
  });
}

class Tab {
  constructor(send) { this.send = send; }

  // Calls a function in the page.
  async run(code, ...values) {
    const expression = `(${code})(...${JSON.stringify(values)})`;
    const { result, exceptionDetails } =
      await this.send("Runtime.evaluate", { expression, awaitPromise: true, returnByValue: true });
    if (exceptionDetails) throw new Error(exceptionDetails.exception.description);
    return result.value;
  }

  nextFrame() { return this.run(() => new Promise(requestAnimationFrame)); }

  async click(label) {
    await this.run(label => document.querySelector(`[aria-label="${label}"]`).click(), label);
    await this.nextFrame();
  }

  // `key` is what the key types, and `code` says where it is on the keyboard. The browser itself
  // only acts on a key that has a `keyCode`, as when Escape closes a dialog.
  async press(key, code, how = {}) {
    const { alt = false, ctrl = false, shift = false, repeat = false, keyCode } = how;
    const modifiers = 1 * alt + 2 * ctrl + 8 * shift;
    const event = { key, code, modifiers, windowsVirtualKeyCode: keyCode };
    await this.send("Input.dispatchKeyEvent", { ...event, type: "keyDown", autoRepeat: repeat });
    await this.send("Input.dispatchKeyEvent", { ...event, type: "keyUp" });
  }

  texts(selector) {
    return this.run(it => [...document.querySelectorAll(it)].map(one => one.textContent), selector);
  }
}

// Runs `steps` on a tab of a new browser, whose font is `fontSize` pixels.
export async function withTab({ fontSize = 16 }, steps) {
  const server = await serve(process.env.SITE);
  const profile = fs.mkdtempSync(path.join(os.tmpdir(), "hearts-"));
  const flags = [
    "--headless", "--no-sandbox", "--mute-audio", "--hide-scrollbars", "--remote-debugging-pipe",
    `--user-data-dir=${profile}`, `--blink-settings=defaultFontSize=${fontSize}`,
  ];
  const stdio = ["ignore", "ignore", "ignore", "pipe", "pipe"];
  const browser = spawn(findChromium(), flags, { stdio });
  const exited = once(browser, "exit");
  const send = connect(browser);
  try {
    const { targetId } = await send("Target.createTarget", { url: "about:blank" });
    const { sessionId } = await send("Target.attachToTarget", { targetId, flatten: true });
    const tab = new Tab((method, params) => send(method, params, sessionId));
    await tab.send("Page.navigate", { url: `http://127.0.0.1:${server.address().port}/` });
    for (let frames = 0; (await tab.texts(".stage")).length === 0; frames++) {
      if (frames > 2000) throw new Error("The page didn't open.");
      await tab.nextFrame();
    }
    await steps(tab);
  } finally {
    send("Browser.close");
    await exited;
    server.close();
    fs.rmSync(profile, { recursive: true, force: true, maxRetries: 10 });
  }
}
