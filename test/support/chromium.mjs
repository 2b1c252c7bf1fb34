// Opens the built site in Chromium, for what a page test can't set. It all ends with the script.
import { spawn } from "node:child_process";
import { once } from "node:events";
import fs from "node:fs";
import http from "node:http";
import os from "node:os";
import path from "node:path";

const types = { ".html": "text/html", ".js": "text/javascript", ".svg": "image/svg+xml" };

function serve(request, response) {
  const file = path.join(process.env.SITE, request.url === "/" ? "index.html" : request.url);
  if (!fs.existsSync(file)) return response.writeHead(404).end();
  response.writeHead(200, { "content-type": types[path.extname(file)] ?? "text/plain" });
  response.end(fs.readFileSync(file));
}

// Calls `steps` with the site's `address`, `send`, which makes one call of the DevTools protocol, and
// `run`, which calls a function in the page.
export async function with_chromium(steps) {
  const server = http.createServer(serve).listen(0, "127.0.0.1");
  await once(server, "listening");
  const profile = fs.mkdtempSync(path.join(os.tmpdir(), "starfish-"));
  const flags = ["--headless", "--no-sandbox", "--remote-debugging-pipe", `--user-data-dir=${profile}`];
  const browser = spawn(process.env.CHROME_PATH || process.env.CHROME || "chromium", flags, {
    stdio: ["ignore", "ignore", "ignore", "pipe", "pipe"],
    timeout: 300_000,
  });

  const replies = [];
  const ended = once(browser, "exit");
  let unread = "", sessionId;
  browser.stdio[4].setEncoding("utf8").on("data", (text) => {
    const messages = (unread + text).split("\0");
    unread = messages.pop();
    for (const message of messages.map((json) => JSON.parse(json))) replies[message.id]?.(message);
  });

  async function send(method, params = {}) {
    const reply = new Promise((resolve) => {
      const id = replies.push(resolve) - 1;
      browser.stdio[3].write(JSON.stringify({ id, method, params, sessionId }) + "\0");
    });

    const { result, error } = await Promise.race([reply, ended.then(() => ({ error: "Chromium ended" }))]);
    if (error) throw new Error(`${method}: ${JSON.stringify(error)}`);
    return result;
  }

  async function run(action, ...values) {
    const expression = `(${action})(...${JSON.stringify(values)})`;
    const reply = await send("Runtime.evaluate", { expression, awaitPromise: true, returnByValue: true });
    if (reply.exceptionDetails) throw new Error(`${expression}: ${reply.result.description}`);
    return reply.result.value;
  }

  try {
    const { targetId } = await send("Target.createTarget", { url: "about:blank" });
    ({ sessionId } = await send("Target.attachToTarget", { targetId, flatten: true }));
    await send("Page.enable");
    await steps({ address: `http://127.0.0.1:${server.address().port}/`, send, run });
  } finally {
    browser.kill();
    await ended;
    server.close();
    fs.rmSync(profile, { recursive: true, force: true, maxRetries: 10 });
  }
}

// This runs in the page. It presses the button whose name begins so, once there is one.
export async function press_button(name) {
  const find = () =>
    [...(document.querySelector("dialog") ?? document).querySelectorAll("button")]
      .find((button) => (button.ariaLabel ?? button.textContent).trim().startsWith(name));
  while (!find()) await new Promise(requestAnimationFrame);
  find().click();
  for (const _ of [1, 2]) await new Promise(requestAnimationFrame);
  for (const animation of document.getAnimations()) animation.finish();
}

// A failure is reported, and the script goes on.
export function expect(what, found, wanted) {
  if (JSON.stringify(found) === JSON.stringify(wanted)) return;
  console.error(`${what}: ${JSON.stringify(found)}, and not ${JSON.stringify(wanted)}`);
  process.exitCode = 1;
}
