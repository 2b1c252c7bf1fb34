// Opens the built site in Chromium, for what a page test can't set. It all ends with the script.
import { spawn } from "node:child_process";
import { once } from "node:events";
import fs from "node:fs";
import http from "node:http";
import os from "node:os";
import path from "node:path";

const types = { ".html": "text/html", ".js": "text/javascript", ".svg": "image/svg+xml" };

function serve(request, response) {
  const file = path.join(process.env.SITE, request.url === "/" ? "index.html" : request.url);
  if (!fs.existsSync(file)) return response.writeHead(404).end();
  response.writeHead(200, { "content-type": types[path.extname(file)] ?? "text/plain" });
  response.end(fs.readFileSync(file));
}

// Calls `steps` with `send`, which makes one call of the DevTools protocol, and the site's address.
export async function with_chromium(steps) {
  const server = http.createServer(serve).listen(0, "127.0.0.1");
  await once(server, "listening");
  const profile = fs.mkdtempSync(path.join(os.tmpdir(), "starfish-"));
  const flags = ["--headless", "--no-sandbox", "--remote-debugging-pipe", `--user-data-dir=${profile}`];
  const browser = spawn(process.env.CHROME_PATH || process.env.CHROME || "chromium", flags, {
    stdio: ["ignore", "ignore", "ignore", "pipe", "pipe"],
    timeout: 300_000,
  });

  const replies = [];
  const ended = once(browser, "exit");
  let unread = "", sessionId;
  browser.stdio[4].setEncoding("utf8").on("data", (text) => {
    const messages = (unread + text).split("\0");
    unread = messages.pop();
    for (const message of messages.map((json) => JSON.parse(json))) replies[message.id]?.(message);
  });

  async function send(method, params = {}) {
    const reply = new Promise((resolve) => {
      const id = replies.push(resolve) - 1;
      browser.stdio[3].write(JSON.stringify({ id, method, params, sessionId }) + "\0");
    });

    const { result, error } = await Promise.race([reply, ended.then(() => ({ error: "Chromium ended" }))]);
    if (error) throw new Error(`${method}: ${JSON.stringify(error)}`);
    return result;
  }

  try {
    const { targetId } = await send("Target.createTarget", { url: "about:blank" });
    ({ sessionId } = await send("Target.attachToTarget", { targetId, flatten: true }));
    await send("Page.enable");
    await steps(send, `http://127.0.0.1:${server.address().port}/`);
  } finally {
    browser.kill();
    await ended;
    server.close();
    fs.rmSync(profile, { recursive: true, force: true, maxRetries: 10 });
  }
}
