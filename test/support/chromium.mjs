// Opens the built site in Chromium, for what Stet's test tabs can't do: reset the graphics, keep a
// page for Forward, and read the words on a canvas.
import { spawn } from "node:child_process";
import { once } from "node:events";
import { mkdtemp, readFile, rm } from "node:fs/promises";
import { createServer } from "node:http";
import { tmpdir } from "node:os";
import { extname, join } from "node:path";
import { setTimeout as sleep } from "node:timers/promises";

const types = { ".html": "text/html", ".js": "text/javascript", ".css": "text/css" };

async function serve(request, response) {
  const path = new URL(request.url, "http://127.0.0.1").pathname.replace(/^\/$/, "/index.html");
  const body = path === "/elsewhere.html"
    ? "Some other page"
    : await readFile(join(process.env.SITE, path)).catch(() => null);
  response.writeHead(body ? 200 : 404, { "content-type": types[extname(path)] ?? "text/plain" });
  response.end(body);
}

// Returns a function that sends a DevTools command, and waits for its answer.
function connect(chromium) {
  const waiting = new Map();
  let unread = "", lastId = 0;
  chromium.stdio[4].setEncoding("utf8").on("data", (text) => {
    const messages = (unread + text).split("\0");
    unread = messages.pop();
    for (const message of messages.map((it) => JSON.parse(it))) waiting.get(message.id)?.(message);
  });

  return (method, params, sessionId) => new Promise((resolve, reject) => {
    waiting.set(++lastId, ({ result, error }) => {
      error ? reject(new Error(`${method}: ${error.message}`)) : resolve(result);
    });
    chromium.stdio[3].write(JSON.stringify({ id: lastId, method, params, sessionId }) + "\0");
  });
}

// Calls `play` with a tab of a new browser, and closes the browser afterward.
export async function inChromium(play, flags = []) {
  const server = createServer(serve).listen(0, "127.0.0.1");
  const profile = await mkdtemp(join(tmpdir(), "tent-"));
  const chromium = spawn(process.env.CHROME_PATH ?? "chromium", [
    "--headless", "--remote-debugging-pipe", "--disable-background-networking", "--mute-audio",
    "--window-size=1280,900", `--user-data-dir=${profile}`, ...flags,
    // Chromium won't start its sandbox as root.
    ...process.getuid() === 0 ? ["--no-sandbox"] : [],
  ], { stdio: ["ignore", "ignore", "ignore", "pipe", "pipe"] });
  const exited = once(chromium, "exit");
  const send = connect(chromium);
  try {
    const { targetId } = await send("Target.createTarget", { url: "about:blank" });
    const { sessionId } = await send("Target.attachToTarget", { targetId, flatten: true });
    const tab = new Tab((method, params) => send(method, params, sessionId), server.address().port);
    tab.crashGpu = () => send("Browser.crashGpuProcess");
    await tab.send("Page.enable");
    await play(tab);
  } finally {
    send("Browser.close");
    await exited;
    server.close();
    await rm(profile, { recursive: true, force: true, maxRetries: 5 });
  }
}

class Tab {
  constructor(send, port) { Object.assign(this, { send, port }); }

  // The script runs in each page that's opened from now on, before the page's own.
  async inject(name) {
    const source = await readFile(new URL(name, import.meta.url), "utf8");
    await this.send("Page.addScriptToEvaluateOnNewDocument", { source });
  }

  async visit(address) {
    await this.send("Page.navigate", { url: `http://127.0.0.1:${this.port}${address}` });
    await this.until(() => document.readyState === "complete");
  }

  // Runs a function in the page, so it can use its arguments but nothing else from the test.
  async run(code, ...values) {
    const { result, exceptionDetails } = await this.send("Runtime.evaluate", {
      expression: `(${code})(...${JSON.stringify(values)})`,
      awaitPromise: true,
      returnByValue: true,
    });
    if (exceptionDetails) throw new Error(exceptionDetails.exception.description);
    return result.value;
  }

  // The page may be on its way in or out, and then it can't answer.
  async until(condition, ...values) {
    for (const end = Date.now() + 60_000; Date.now() < end; await sleep(20)) {
      if (await this.run(condition, ...values).catch(() => false)) return;
    }
    throw new Error(`gave up waiting for ${condition}`);
  }
}
