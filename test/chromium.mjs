// Serves the built site, and drives a real Chromium for the scripts beside this file. They try what
// a page test can't, since its tabs take turns and are at least 100 pixels wide.
import { spawn } from "node:child_process";
import { once } from "node:events";
import { mkdtempSync, readFileSync, rmSync } from "node:fs";
import { createServer } from "node:http";
import { tmpdir } from "node:os";
import { extname, join } from "node:path";
import { setTimeout as sleep } from "node:timers/promises";
import { isDeepStrictEqual } from "node:util";

const types = { ".html": "text/html", ".js": "text/javascript", ".css": "text/css" };
const patience = 30_000;

function serve(request, response) {
  const path = new URL(request.url, "http://site").pathname;
  const file = path === "/" ? "index.html" : path;
  response.setHeader("content-type", types[extname(file)] ?? "image/svg+xml");
  if (path === "/empty.html") return response.end("<!doctype html><body>");
  try {
    response.end(readFileSync(join(process.env.SITE, file)));
  } catch {
    response.writeHead(404).end();
  }
}

// Returns a function that sends a command of the DevTools protocol, and waits for its answer.
function connect(chromium) {
  const waiting = new Map();
  let lastId = 0, unread = "";
  chromium.stdio[4].setEncoding("utf8").on("data", (text) => {
    const messages = (unread + text).split("\0");
    unread = messages.pop();
    for (const message of messages.map((json) => JSON.parse(json))) waiting.get(message.id)?.(message);
  });

  return (method, params = {}, sessionId) => new Promise((resolve, reject) => {
    waiting.set(++lastId, ({ result, error }) => error ? reject(Error(error.message)) : resolve(result));
    chromium.stdio[3].write(JSON.stringify({ id: lastId, method, params, sessionId }) + "\0");
  });
}

class Tab {
  constructor(send) { this.send = send; }

  // Calls a function in the page.
  async run(code, ...values) {
    const expression = `(${code})(...${JSON.stringify(values)})`;
    const answer = await this.send("Runtime.evaluate", { expression, awaitPromise: true, returnByValue: true });
    if (answer.exceptionDetails) throw Error(answer.exceptionDetails.exception.description);
    return answer.result.value;
  }

  // Waits for a function to give this answer in the page, which may still be loading.
  async expect(wanted, code, ...values) {
    for (const end = Date.now() + patience; ; await sleep(50)) {
      const found = await this.run(code, ...values).catch((error) => error.message);
      if (isDeepStrictEqual(found, wanted)) return;
      if (Date.now() > end) throw Error(`expected ${JSON.stringify(wanted)}, but found ${JSON.stringify(found)}`);
    }
  }

  resize(width, height) {
    return this.send("Emulation.setDeviceMetricsOverride", { width, height, deviceScaleFactor: 1, mobile: false });
  }

  async lift(words) {
    for (const word of words.split(" ")) {
      await this.expect("word", () => document.activeElement.id);
      await this.send("Input.insertText", { text: `${word} ` });
    }
  }
}

// Runs each test in a browser context of its own. A test is given a function that opens a tab.
export async function runTests(tests) {
  const server = createServer(serve).listen(0, "127.0.0.1");
  await once(server, "listening");
  const profile = mkdtempSync(join(tmpdir(), "chromium-"));
  const flags = ["--headless", "--remote-debugging-pipe", `--user-data-dir=${profile}`];
  if (process.getuid() === 0) flags.push("--no-sandbox");  // Root can't have one.
  const chromium = spawn(process.env.CHROME_PATH ?? "chromium", flags, {
    stdio: ["ignore", "ignore", "ignore", "pipe", "pipe"],
  });

  const send = connect(chromium);
  for (const [title, test] of Object.entries(tests)) {
    const { browserContextId } = await send("Target.createBrowserContext");
    const open = async (address, { background = false } = {}) => {
      const url = `http://127.0.0.1:${server.address().port}${address}`;
      const { targetId } = await send("Target.createTarget", { url, browserContextId, background });
      const { sessionId } = await send("Target.attachToTarget", { targetId, flatten: true });
      const tab = new Tab((method, params) => send(method, params, sessionId));
      await tab.expect("http: complete", () => `${location.protocol} ${document.readyState}`);
      return tab;
    };

    await test(open).then(() => console.log(`ok: ${title}`), (error) => {
      console.log(`FAILED: ${title}: ${error.message}`);
      process.exitCode = 1;
    });

    await send("Target.disposeBrowserContext", { browserContextId });
  }

  send("Browser.close");
  await once(chromium, "exit");
  server.close();
  rmSync(profile, { recursive: true, force: true, maxRetries: 10 });
}
