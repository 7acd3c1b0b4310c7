// Opens the built page in a Chromium whose scroll bars take up room, as a desktop's do. The tabs of
// Stet's own tests have none.
import { spawn } from "node:child_process";
import { once } from "node:events";
import { mkdtemp, readFile, rm } from "node:fs/promises";
import { createServer } from "node:http";
import { tmpdir } from "node:os";
import { extname, join } from "node:path";

const types = { ".html": "text/html", ".js": "text/javascript", ".css": "text/css" };

async function serve(site) {
  const server = createServer(async (request, response) => {
    const path = request.url === "/" ? "/index.html" : request.url;
    const body = await readFile(join(site, path)).catch(() => null);
    response.writeHead(body ? 200 : 404, { "content-type": types[extname(path)] ?? "text/plain" });
    response.end(body);
  });
  await once(server.listen(0, "127.0.0.1"), "listening");
  return server;
}

// Returns a function that sends one command of the DevTools protocol, and waits for its answer.
function connect(chromium) {
  const waiting = new Map();
  let sent = 0, unread = "";
  chromium.stdio[4].setEncoding("utf8").on("data", (text) => {
    const messages = (unread + text).split("\0");
    unread = messages.pop();
    for (const reply of messages.map((one) => JSON.parse(one))) waiting.get(reply.id)?.(reply);
  });

  return (method, params = {}, sessionId) => new Promise((resolve, reject) => {
    const answer = ({ result, error }) => error ? reject(Error(error.message)) : resolve(result);
    waiting.set(++sent, answer);
    chromium.stdio[3].write(JSON.stringify({ id: sent, method, params, sessionId }) + "\0");
  });
}

// This runs in the page before it loads. The GPU never answers, so nothing is drawn but the panels,
// and the reef has frames only when the test lets time pass.
function takeControl() {
  const gpu = { requestAdapter: () => new Promise(() => {}) };
  Object.defineProperty(navigator, "gpu", { value: gpu });

  const onRealFrame = requestAnimationFrame.bind(window);
  let now = 0, waiting = [];
  window.requestAnimationFrame = (callback) => waiting.push(callback);
  window.settle = () => new Promise((resolve) => onRealFrame(() => setTimeout(resolve)));
  window.pass = async (seconds) => {
    for (let frame = 0; frame < seconds * 12; frame++) {
      now += 1000 / 12;
      for (const callback of waiting.splice(0)) callback(now);
      await new Promise((resolve) => setTimeout(resolve));
    }

    await settle();
  };
}

function tabOf(send) {
  return {
    send,

    // Calls a function in the page. It can't use anything outside itself.
    async run(action, ...values) {
      const expression = `(${action})(...${JSON.stringify(values)})`;
      const { result, exceptionDetails } =
        await send("Runtime.evaluate", { expression, awaitPromise: true, returnByValue: true });
      if (exceptionDetails) throw Error(exceptionDetails.exception.description);
      return result.value;
    },

    async resize(width, height) {
      const size = { width, height, deviceScaleFactor: 1, mobile: false };
      await send("Emulation.setDeviceMetricsOverride", size);
    },

    async press(keys) {
      for (const key of keys) {
        await send("Input.dispatchKeyEvent", { type: "keyDown", key });
        await send("Input.dispatchKeyEvent", { type: "keyUp", key });
      }
    },

    async wait(seconds) { await this.run((time) => pass(time), seconds); },
  };
}

// Calls `steps` with a function that opens the reef in a new tab, and tidies up afterward.
export async function withBrowser(steps) {
  const server = await serve(process.env.SITE);
  const profile = await mkdtemp(join(tmpdir(), "reef-"));
  const flags = ["--headless", "--disable-gpu", "--remote-debugging-pipe"];
  flags.push(`--user-data-dir=${profile}`);

  // Chromium won't start as root with its sandbox.
  if (process.getuid?.() === 0) flags.push("--no-sandbox");
  const stdio = ["ignore", "ignore", "ignore", "pipe", "pipe"];
  const chromium = spawn(process.env.CHROME_PATH ?? "chromium", flags, { stdio });
  const send = connect(chromium);

  async function openReef(width, height, { hasTouch = false } = {}) {
    const { targetId } = await send("Target.createTarget", { url: "about:blank" });
    const { sessionId } = await send("Target.attachToTarget", { targetId, flatten: true });
    const tab = tabOf((method, params) => send(method, params, sessionId));
    await tab.resize(width, height);
    await tab.send("Emulation.setTouchEmulationEnabled", { enabled: hasTouch });
    await tab.send("Emulation.setScrollbarsHidden", { hidden: hasTouch });
    await tab.send("Page.enable");
    await tab.send("Page.addScriptToEvaluateOnNewDocument", { source: `(${takeControl})()` });
    await tab.send("Page.navigate", { url: `http://127.0.0.1:${server.address().port}/` });
    await tab.run(async () => {
      while (!document.querySelector(".party")) await settle();
    });
    return tab;
  }

  try {
    await steps(openReef);
  } finally {
    send("Browser.close");
    await once(chromium, "exit");
    server.close();
    await rm(profile, { recursive: true, maxRetries: 5 });
  }
}
