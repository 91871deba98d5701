// Serves the built site on the loopback address, and opens it in a headless Chromium.
import { spawn } from "node:child_process";
import { once } from "node:events";
import { mkdtemp, readFile, rm } from "node:fs/promises";
import { createServer } from "node:http";
import { tmpdir } from "node:os";
import { extname, join } from "node:path";

const types = { ".html": "text/html", ".js": "text/javascript", ".mjs": "text/javascript" };

async function serve(folder) {
  const server = createServer(async (request, response) => {
    const { pathname } = new URL(request.url, "http://127.0.0.1");
    const file = join(folder, pathname === "/" ? "index.html" : pathname);
    const body = await readFile(file).catch(() => null);
    response.writeHead(body ? 200 : 404, { "content-type": types[extname(file)] ?? "text/plain" });
    response.end(body);
  });
  await once(server.listen(0, "127.0.0.1"), "listening");
  return server;
}

async function launch(flags) {
  const names = [process.env.CHROME_PATH, "chromium", "chromium-browser", "google-chrome"];
  for (const name of names.filter(Boolean)) {
    const child = spawn(name, flags, { stdio: ["ignore", "ignore", "ignore", "pipe", "pipe"] });
    if (await once(child, "spawn").catch(() => null)) return child;
  }
  throw new Error("Chromium isn't on the PATH.");
}

// The DevTools protocol, as messages of JSON that each end with a zero byte.
function connect(child) {
  const waiting = new Map();
  let lastId = 0;
  let unread = "";
  child.stdio[4].setEncoding("utf8").on("data", (text) => {
    const messages = (unread + text).split("\0");
    unread = messages.pop();
    for (const message of messages.map((it) => JSON.parse(it))) {
      waiting.get(message.id ?? message.method)?.(message);
    }
  });
  const next = (key) => new Promise((resolve) => waiting.set(key, resolve));
  async function send(method, params, sessionId) {
    const id = ++lastId;
    child.stdio[3].write(JSON.stringify({ id, method, params, sessionId }) + "\0");
    const { result, error } = await next(id);
    if (error) throw new Error(`${method}: ${error.message}`);
    return result;
  }
  return { send, next };
}

export async function openBrowser(folder) {
  const profile = await mkdtemp(join(tmpdir(), "cricket-"));
  const flags = ["--headless", "--remote-debugging-pipe", `--user-data-dir=${profile}`];
  flags.push("--disable-background-networking");
  if (process.env.STET_NO_BROWSER_SANDBOX) flags.push("--no-sandbox");
  const child = await launch(flags);
  const server = await serve(folder);
  const { send, next } = connect(child);

  // Loads the page with `setUp` ahead of its own script. `device` has the DevTools commands to send
  // first, each with its parameters.
  async function open(setUp, device = {}) {
    const { targetId } = await send("Target.createTarget", { url: "about:blank" });
    const { sessionId } = await send("Target.attachToTarget", { targetId, flatten: true });
    const ask = (method, params) => send(method, params, sessionId);
    await ask("Page.enable");
    for (const [method, params] of Object.entries(device)) await ask(method, params);
    await ask("Page.addScriptToEvaluateOnNewDocument", { source: setUp });
    const loaded = next("Page.loadEventFired");
    await ask("Page.navigate", { url: `http://127.0.0.1:${server.address().port}/` });
    await loaded;
    return {
      ask,
      close: () => send("Target.closeTarget", { targetId }),
      async evaluate(expression) {
        const settings = { expression, awaitPromise: true, returnByValue: true };
        const reply = await ask("Runtime.evaluate", settings);
        if (reply.exceptionDetails) throw new Error(reply.exceptionDetails.exception.description);
        return reply.result.value;
      },
    };
  }

  return {
    open,

    // Gives the value of `expression` in a page of its own.
    async run(setUp, expression) {
      const page = await open(setUp);
      return page.evaluate(expression).finally(page.close);
    },

    async close() {
      server.closeAllConnections();
      server.close();
      send("Browser.close");
      await once(child, "close");
      await rm(profile, { recursive: true, force: true, maxRetries: 10 });
    },
  };
}
