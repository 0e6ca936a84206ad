// Serves the built site, and opens it in Chromium.
import { spawn } from "node:child_process";
import { once } from "node:events";
import fs from "node:fs";
import http from "node:http";
import os from "node:os";
import path from "node:path";

const { CHROME, CHROME_PATH, PATH, SITE } = process.env;
const types = { ".html": "text/html", ".js": "text/javascript", ".css": "text/css" };

function serve(request, response) {
  const name = new URL(request.url, "http://site").pathname.replace(/^\/$/, "/index.html");
  fs.readFile(path.join(SITE, name), (error, body) => {
    response.writeHead(error ? 404 : 200, { "content-type": types[path.extname(name)] ?? "" });
    response.end(body);
  });
}

function findChromium() {
  const names = ["chromium", "chromium-browser", "google-chrome", "chrome-headless-shell"];
  const onPath = names.flatMap(name => PATH.split(path.delimiter).map(dir => path.join(dir, name)));
  const found = [CHROME, CHROME_PATH, ...onPath].find(file => file && fs.existsSync(file));
  if (!found) throw new Error("Chromium isn't on the PATH");
  return found;
}

export async function startChromium() {
  const server = http.createServer(serve).listen(0, "127.0.0.1");
  await once(server, "listening");
  const profile = fs.mkdtempSync(path.join(os.tmpdir(), "speakers-"));
  const flags = [
    "--headless", "--remote-debugging-pipe", "--disable-background-networking",
    `--user-data-dir=${profile}`,
  ];

  // Root can't have Chromium's sandbox. It's only ever shown this project's own page.
  if (process.getuid?.() === 0) flags.push("--no-sandbox");
  const child = spawn(findChromium(), flags, { stdio: ["ignore", "ignore", "ignore", "pipe", "pipe"] });
  const exited = once(child, "exit");

  // The DevTools protocol, as JSON messages that each end in a zero byte.
  const waiting = new Map();
  let lastId = 0, unread = "";
  child.stdio[4].setEncoding("utf8").on("data", text => {
    const messages = text.split("\0");
    messages[0] = unread + messages[0];
    unread = messages.pop();
    for (const message of messages.map(JSON.parse)) waiting.get(message.id ?? message.method)?.(message);
  });

  const next = key => Promise.race([
    new Promise(resolve => waiting.set(key, resolve)),
    exited.then(() => ({ error: { message: "Chromium has stopped" } })),
  ]);

  async function call(method, params, sessionId) {
    child.stdio[3].write(JSON.stringify({ id: ++lastId, method, params, sessionId }) + "\0");
    const { result, error } = await next(lastId);
    if (error) throw new Error(`${method}: ${error.message}`);
    return result;
  }

  return {
    // Opens a tab in which `setup` runs before the page does, and gives the expression's value.
    async evaluate(address, setup, expression) {
      const { targetId } = await call("Target.createTarget", { url: "about:blank" });
      const { sessionId } = await call("Target.attachToTarget", { targetId, flatten: true });
      await call("Page.enable", {}, sessionId);
      await call("Page.addScriptToEvaluateOnNewDocument", { source: setup }, sessionId);
      const loaded = next("Page.loadEventFired");
      await call("Page.navigate", { url: `http://127.0.0.1:${server.address().port}${address}` }, sessionId);
      await loaded;
      const options = { expression, awaitPromise: true, returnByValue: true };
      const { result, exceptionDetails } = await call("Runtime.evaluate", options, sessionId);
      await call("Target.closeTarget", { targetId });
      if (exceptionDetails) throw new Error(result.description);
      return result.value;
    },

    async stop() {
      await call("Browser.close").catch(() => {});
      await exited;
      server.close();
      fs.rmSync(profile, { recursive: true, force: true, maxRetries: 10 });
    },
  };
}
