// Drives the built site in Chromium, through the DevTools protocol, for what a page test can't do.
import { spawn } from "node:child_process";
import { once } from "node:events";
import { mkdtemp, readFile, rm } from "node:fs/promises";
import { createServer } from "node:http";
import { tmpdir } from "node:os";
import { extname, join } from "node:path";
import { setTimeout as sleep } from "node:timers/promises";

const types = { ".html": "text/html", ".js": "text/javascript", ".css": "text/css", ".svg": "image/svg+xml" };

async function serve(folder) {
  const server = createServer(async (request, response) => {
    const { pathname } = new URL(request.url, "http://site");
    const file = join(folder, pathname === "/" ? "index.html" : pathname);
    const body = await readFile(file).catch(() => null);
    response.writeHead(body ? 200 : 404, { "content-type": types[extname(file)] ?? "text/plain" }).end(body);
  });
  await once(server.listen(0, "127.0.0.1"), "listening");
  return server;
}

// Calls `use` with a browser that has nothing saved, and then closes it.
export async function withBrowser(use) {
  const server = await serve(process.env.SITE);
  const profile = await mkdtemp(join(tmpdir(), "beetles-"));
  const sandbox = process.env.STET_NO_BROWSER_SANDBOX ? ["--no-sandbox"] : [];
  const chromium = spawn(
    process.env.CHROME_PATH ?? process.env.CHROME ?? "chromium",
    ["--headless", "--remote-debugging-pipe", "--disable-gpu", `--user-data-dir=${profile}`, ...sandbox],
    { stdio: ["ignore", "ignore", "ignore", "pipe", "pipe"], timeout: 300_000 },
  );
  const exited = once(chromium, "close");

  const replies = new Map();
  let lastId = 0, unread = "";
  chromium.stdio[4].setEncoding("utf8").on("data", (text) => {
    const messages = (unread + text).split("\0");
    unread = messages.pop();
    for (const message of messages.map((it) => JSON.parse(it))) replies.get(message.id)?.(message);
  });

  async function send(method, params = {}, sessionId) {
    const id = ++lastId;
    const reply = new Promise((resolve) => replies.set(id, resolve));
    chromium.stdio[3].write(JSON.stringify({ id, method, params, sessionId }) + "\0");
    const { result, error } = await Promise.race([reply, exited.then(() => ({ error: { message: "Chromium has gone" } }))]);
    if (error) throw new Error(`${method}: ${error.message}`);
    return result;
  }

  async function openTab() {
    const { targetId } = await send("Target.createTarget", { url: "about:blank", newWindow: true });
    const { sessionId } = await send("Target.attachToTarget", { targetId, flatten: true });
    const tab = {
      send: (method, params) => send(method, params, sessionId),

      async visit() {
        await tab.send("Page.navigate", { url: `http://127.0.0.1:${server.address().port}/` });
        await tab.until(() => document.querySelector("#pond") !== null);
      },

      resize: (width, height) =>
        tab.send("Emulation.setDeviceMetricsOverride", { width, height, deviceScaleFactor: 1, mobile: false }),

      // Runs a function in the page, and gives its result.
      async run(code, ...args) {
        const expression = `(${code})(...${JSON.stringify(args)})`;
        const { result, exceptionDetails } = await tab.send("Runtime.evaluate", { expression, awaitPromise: true, returnByValue: true });
        if (exceptionDetails) throw new Error(result.description);
        return result.value;
      },

      // Waits for a function in the page to give true.
      async until(condition, ...args) {
        const deadline = Date.now() + 30_000;
        while (!(await tab.run(condition, ...args))) {
          if (Date.now() > deadline) throw new Error(`This never came true: ${condition} ${args}`);
          await sleep(50);
        }
      },

      async click(x, y) {
        for (const type of ["mouseMoved", "mousePressed", "mouseReleased"]) {
          await tab.send("Input.dispatchMouseEvent", { type, x, y, button: type === "mouseMoved" ? "none" : "left", clickCount: 1 });
        }
      },
    };
    return tab;
  }

  try {
    await use({ send, openTab });
  } finally {
    await send("Browser.close").catch(() => {});
    await exited;
    server.close();
    await rm(profile, { recursive: true, force: true, maxRetries: 5 });
  }
}
