// Opens the built site in Chromium, for what Stet's own page tests can't set, such as forced colors.
import { spawn } from "node:child_process";
import { once } from "node:events";
import { mkdtemp, readFile, rm } from "node:fs/promises";
import { createServer } from "node:http";
import { tmpdir } from "node:os";
import { extname, join } from "node:path";

const types = { ".html": "text/html", ".css": "text/css", ".js": "text/javascript", ".svg": "image/svg+xml" };

async function serve(site) {
  const server = createServer(async (request, reply) => {
    const { pathname } = new URL(request.url, "http://127.0.0.1");
    const file = join(site, pathname === "/" ? "index.html" : pathname);
    const body = await readFile(file).catch(() => null);
    reply.writeHead(body ? 200 : 404, { "content-type": types[extname(file)] ?? "text/plain" }).end(body);
  });
  await once(server.listen(0, "127.0.0.1"), "listening");
  return server;
}

// Gives a function that sends a command of the DevTools protocol, and waits for its answer.
function connect(browser) {
  const waiting = new Map();
  let unread = "", sent = 0;
  browser.stdio[4].setEncoding("utf8").on("data", chunk => {
    const messages = (unread + chunk).split("\0");
    unread = messages.pop();
    for (const message of messages.map(text => JSON.parse(text))) waiting.get(message.id)?.(message);
  });

  return async (method, params = {}, sessionId) => {
    const id = ++sent;
    browser.stdio[3].write(JSON.stringify({ id, method, params, sessionId }) + "\0");
    const { result, error } = await new Promise(resolve => waiting.set(id, resolve));
    if (error) throw new Error(`${method}: ${error.message}`);
    return result;
  };
}

// Runs `steps` with a tab, and then shuts everything down, after five minutes at the latest.
export async function withTab(site, steps) {
  const server = await serve(site);
  const profile = await mkdtemp(join(tmpdir(), "ladder-"));
  const browser = spawn(
    process.env.CHROME ?? process.env.CHROME_PATH ?? "chromium",
    // Its sandbox is off only where it has been turned off for Stet's own page tests.
    ["--headless", "--remote-debugging-pipe", `--user-data-dir=${profile}`, ...(process.env.STET_NO_BROWSER_SANDBOX === "1" ? ["--no-sandbox"] : [])],
    { stdio: ["ignore", "ignore", "ignore", "pipe", "pipe"], timeout: 300_000 },
  );
  const closed = once(browser, "close");
  const command = connect(browser);

  async function play() {
    const { targetId } = await command("Target.createTarget", { url: "about:blank" });
    const { sessionId } = await command("Target.attachToTarget", { targetId, flatten: true });
    const send = (method, params) => command(method, params, sessionId);

    // Calls a function in the page, and then lets the page draw.
    async function run(code, ...values) {
      const expression = `(async () => {
        const answer = await (${code})(...${JSON.stringify(values)});
        for (let frame = 0; frame < 2; frame++) await new Promise(requestAnimationFrame);
        return answer;
      })()`;
      const { result, exceptionDetails } = await send("Runtime.evaluate", { expression, awaitPromise: true, returnByValue: true });
      if (exceptionDetails) throw new Error(exceptionDetails.exception.description);
      return result.value;
    }

    async function visit() {
      await send("Page.navigate", { url: `http://127.0.0.1:${server.address().port}/` });
      while (!(await run(() => document.querySelector("main") !== null)));
    }

    await steps({ send, run, visit });
  }

  try {
    await Promise.race([play(), closed.then(() => Promise.reject(new Error("Chromium stopped")))]);
  } finally {
    command("Browser.close");
    await closed;
    server.close();
    await rm(profile, { recursive: true, force: true, maxRetries: 5 });
  }
}
