// The built site in Chromium, for what a page test can't ask: what's at a point, and which color.
import { spawn, spawnSync } from "node:child_process";
import { once } from "node:events";
import { mkdtempSync, readFileSync } from "node:fs";
import { rm } from "node:fs/promises";
import { createServer } from "node:http";
import { tmpdir } from "node:os";
import { extname, join } from "node:path";
import { setTimeout as sleep } from "node:timers/promises";

export const houseCakes = [
  "moon", "heart", "star", "butterfly", "rabbit", "lotus", "cat", "fish", "crab",
];

// Gives `steps` a tab. Its motion is reduced, so an opening goes straight to its verdict.
export async function withTab(steps) {
  const server = await serve(process.env.SITE);
  const profile = mkdtempSync(join(tmpdir(), "mold-"));
  const chromium = launch(profile);
  const [call, closed] = [connect(chromium), once(chromium, "close")];
  try {
    const { targetId } = await call("Target.createTarget", { url: "about:blank" });
    const { sessionId } = await call("Target.attachToTarget", { targetId, flatten: true });
    const send = (method, params) => call(method, params, sessionId);
    await send("Emulation.setEmulatedMedia", {
      features: [{ name: "prefers-reduced-motion", value: "reduce" }],
    });
    await steps(new Tab(send, `http://127.0.0.1:${server.address().port}/`));
  } finally {
    // Unlike a signal, this has its helpers stop writing to the profile first.
    call("Browser.close").catch(() => {});
    await closed;
    server.close();
    await rm(profile, { recursive: true, maxRetries: 10 });
  }
}

class Tab {
  constructor(send, origin) {
    Object.assign(this, { send, origin });
  }

  // Calls a function in the page, where it sees only its arguments.
  async run(fn, ...args) {
    const { result, exceptionDetails } = await this.send("Runtime.evaluate", {
      expression: `(${fn})(...${JSON.stringify(args)})`,
      awaitPromise: true,
      returnByValue: true,
    });
    if (exceptionDetails) throw new Error(exceptionDetails.exception.description);
    return result.value;
  }

  async until(fn, ...args) {
    const deadline = Date.now() + 60_000;
    while (!(await this.run(fn, ...args))) {
      if (Date.now() > deadline) throw new Error(`This never came true: ${fn} ${args}`);
      await sleep(10);
    }
  }

  async visit(query) {
    await this.run(() => (window.isLeaving = true));
    await this.send("Page.navigate", { url: this.origin + query });
    await this.until(() => !window.isLeaving && !!document.querySelector("#board"));
  }

  resize(width, height) {
    const device = { width, height, deviceScaleFactor: 1, mobile: false };
    return this.send("Emulation.setDeviceMetricsOverride", device);
  }

  // Presses the button that has this label, once there is one.
  press(label) {
    return this.until((label) => {
      const button = [...document.querySelectorAll("button")].find((each) => {
        return each.textContent.trim() === label && each.ariaBusy !== "true";
      });
      button?.click();
      return !!button;
    }, label);
  }
}

async function serve(folder) {
  const types = { ".html": "text/html", ".js": "text/javascript", ".svg": "image/svg+xml" };
  const server = createServer((request, response) => {
    const path = new URL(request.url, "http://site").pathname.replace(/\/$/, "/index.html");
    try {
      const body = readFileSync(join(folder, path));
      response.writeHead(200, { "content-type": types[extname(path)] ?? "text/plain" }).end(body);
    } catch {
      response.writeHead(404).end();
    }
  });
  await once(server.listen(0, "127.0.0.1"), "listening");
  return server;
}

// It's found as `stet test` finds it, and has a sandbox unless Stet's own goes without.
function launch(profile) {
  const { CHROME, CHROME_PATH, STET_NO_BROWSER_SANDBOX } = process.env;
  const program = [CHROME, CHROME_PATH, "chromium", "chromium-browser", "google-chrome"].find(
    (name) => name && !spawnSync(name, ["--version"]).error,
  );
  if (!program) throw new Error("This test needs Chromium, on the PATH or in CHROME_PATH.");

  const flags = ["--headless", "--remote-debugging-pipe", `--user-data-dir=${profile}`];
  flags.push("--disable-background-networking", "--force-color-profile=srgb");
  if (STET_NO_BROWSER_SANDBOX) flags.push("--no-sandbox");
  return spawn(program, flags, { stdio: ["ignore", "ignore", "ignore", "pipe", "pipe"] });
}

// The DevTools protocol, whose messages are JSON, each ending with a zero byte.
function connect(chromium) {
  const waiting = new Map();
  let lastId = 0, unread = "";
  chromium.stdio[4].setEncoding("utf8").on("data", (chunk) => {
    const messages = (unread + chunk).split("\0");
    unread = messages.pop();
    for (const { id, result, error } of messages.map((text) => JSON.parse(text))) {
      if (error) waiting.get(id).reject(new Error(error.message));
      else waiting.get(id)?.resolve(result);
      waiting.delete(id);
    }
  });
  chromium.on("exit", () => waiting.forEach(({ reject }) => reject(new Error("Chromium quit."))));

  return (method, params, sessionId) => new Promise((resolve, reject) => {
    waiting.set(++lastId, { resolve, reject });
    chromium.stdio[3].write(JSON.stringify({ id: lastId, method, params, sessionId }) + "\0");
  });
}
