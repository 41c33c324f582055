// Serves the built site on the loopback address, and drives one tab of Chromium over a pipe.
import { spawn } from "node:child_process";
import { EventEmitter, once } from "node:events";
import { mkdtemp, readFile, rm } from "node:fs/promises";
import { createServer } from "node:http";
import { tmpdir } from "node:os";
import { extname, join } from "node:path";

const contentTypes = {
  ".html": "text/html",
  ".css": "text/css",
  ".js": "text/javascript",
  ".mjs": "text/javascript",
};

async function serve(site) {
  const server = createServer(async (request, response) => {
    const { pathname } = new URL(request.url, "http://127.0.0.1");
    const file = join(site, pathname === "/" ? "index.html" : pathname);
    const body = await readFile(file).catch(() => null);
    const type = contentTypes[extname(file)] ?? "application/octet-stream";
    response.writeHead(body ? 200 : 404, { "content-type": type }).end(body);
  });
  await once(server.listen(0, "127.0.0.1"), "listening");
  return server;
}

function launch(profile) {
  const flags = [
    "--headless",
    "--remote-debugging-pipe",
    "--disable-background-networking",
    "--hide-scrollbars",
    "--force-device-scale-factor=2", // So that a screen can be 599.5 pixels wide.
    `--user-data-dir=${profile}`,
    ...(process.env.STET_NO_BROWSER_SANDBOX ? ["--no-sandbox"] : []),
  ];
  const stdio = ["ignore", "ignore", "ignore", "pipe", "pipe"];
  const child = spawn(process.env.CHROME_PATH ?? "chromium", flags, { stdio });

  const messages = new EventEmitter();
  let unread = "";
  child.stdio[4].setEncoding("utf8").on("data", (chunk) => {
    const texts = (unread + chunk).split("\0");
    unread = texts.pop();
    for (const message of texts.map((text) => JSON.parse(text))) {
      messages.emit(message.method ?? `reply ${message.id}`, message);
    }
  });

  async function next(name) {
    const [message] = await once(messages, name, { signal: AbortSignal.timeout(120_000) });
    return message;
  }

  let sent = 0;
  async function send(method, params, sessionId) {
    child.stdio[3].write(JSON.stringify({ id: ++sent, method, params, sessionId }) + "\0");
    const { result, error } = await next(`reply ${sent}`);
    if (error) throw new Error(`${method}: ${error.message}`);
    return result;
  }

  return { child, closed: once(child, "close"), next, send };
}

async function openTab({ next, send }) {
  const { targetId } = await send("Target.createTarget", { url: "about:blank" });
  const { sessionId } = await send("Target.attachToTarget", { targetId, flatten: true });
  await send("Page.enable", {}, sessionId);
  await send("Browser.setDownloadBehavior", { behavior: "deny" });

  return {
    send: (method, params) => send(method, params, sessionId),

    async visit(url) {
      await Promise.all([next("Page.loadEventFired"), send("Page.navigate", { url }, sessionId)]);
    },

    // The function is sent as text, so it can use nothing but its arguments and the page.
    async run(inPage, ...values) {
      const expression = `(${inPage})(...${JSON.stringify(values)})`;
      const options = { expression, awaitPromise: true, returnByValue: true };
      const { result, exceptionDetails } = await send("Runtime.evaluate", options, sessionId);
      if (exceptionDetails) throw new Error(exceptionDetails.exception.description);
      return result.value;
    },
  };
}

// Gives none of its processes a chance to write anything more.
async function kill({ send, closed }) {
  const { processInfo } = await send("SystemInfo.getProcessInfo");
  const isMain = (it) => it.type === "browser";
  for (const { id } of processInfo.toSorted((one, other) => isMain(one) - isMain(other))) {
    try {
      process.kill(id, "SIGKILL");
    } catch (error) {
      if (error.code !== "ESRCH") throw error;
    }
  }

  await closed;
}

// Calls `steps` with a tab and the site's address, and then stops all that it started. `steps` also
// gets a function that kills the browser, starts it with the same profile, and gives a new tab.
export async function withTab(site, steps) {
  const profile = await mkdtemp(join(tmpdir(), "painter-"));
  const server = await serve(site);
  let browser = launch(profile);
  async function killAndRestart() {
    await kill(browser);
    browser = launch(profile);
    return openTab(browser);
  }

  try {
    await steps(await openTab(browser), `http://127.0.0.1:${server.address().port}/`, killAndRestart);
  } finally {
    browser.child.kill();
    await browser.closed;
    server.close();
    await rm(profile, { recursive: true, force: true, maxRetries: 20 });
  }
}
