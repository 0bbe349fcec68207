// Opens the built site in a Chromium of its own, for what a page test can't do to a browser.
// It has no #! line, so stet doesn't run it as a script.
const { spawn } = require("node:child_process");
const { once } = require("node:events");
const fs = require("node:fs");
const http = require("node:http");
const os = require("node:os");
const path = require("node:path");

// Without the last of these, Chromium quits when its graphics have crashed a few times.
const flags = [
  "--headless", "--no-sandbox", "--remote-debugging-pipe", "--disable-gpu-process-crash-limit",
];

// Calls `use` with the page, and clears everything away afterward.
exports.withPage = async function (use) {
  const server = http.createServer(serve).listen(0, "127.0.0.1");
  await once(server, "listening");
  const profile = fs.mkdtempSync(path.join(os.tmpdir(), "hose-"));
  const chromium = spawn("chromium", [...flags, `--user-data-dir=${profile}`], {
    stdio: ["ignore", "ignore", "ignore", "pipe", "pipe"],
    timeout: 300_000,
  });

  const exited = once(chromium, "exit");
  const toBrowser = connect(chromium);
  try {
    const { targetId } = await toBrowser("Target.createTarget", { url: "about:blank" });
    const { sessionId } = await toBrowser("Target.attachToTarget", { targetId, flatten: true });
    const page = {
      toBrowser,
      send: (method, params) => toBrowser(method, params, sessionId),
      resize: (width, height) => page.send(
        "Emulation.setDeviceMetricsOverride",
        { width, height, deviceScaleFactor: 1, mobile: false },
      ),
      // Runs a function in the page, and returns its answer.
      async run(code, ...values) {
        const expression = `(${code})(...${JSON.stringify(values)})`;
        const reply = await page.send(
          "Runtime.evaluate",
          { expression, awaitPromise: true, returnByValue: true },
        );
        if (reply.exceptionDetails) throw new Error(reply.result.description);
        return reply.result.value;
      },
    };

    await page.resize(1280, 800);
    await page.send("Page.navigate", { url: `http://127.0.0.1:${server.address().port}/` });
    while (!(await page.run(() => document.querySelector("canvas")?.width === 960))) {}
    await use(page);
  } finally {
    toBrowser("Browser.close").catch(() => {});
    await exited;
    server.close();
    fs.rmSync(profile, { recursive: true, force: true, maxRetries: 5 });
  }
};

function serve(request, response) {
  const file = path.join(process.env.SITE, request.url === "/" ? "index.html" : request.url);
  fs.readFile(file, (error, bytes) => {
    const type = file.endsWith(".js") ? "text/javascript" : "text/html";
    response.writeHead(error ? 404 : 200, { "content-type": type }).end(bytes);
  });
}

// Returns a function that sends a DevTools command and waits for its reply.
function connect(chromium) {
  const [, , , commands, replies] = chromium.stdio;
  const waiting = new Map();
  let lastId = 0, unread = "";
  replies.setEncoding("utf8").on("data", text => {
    const messages = (unread + text).split("\0");
    unread = messages.pop();
    for (const reply of messages.map(message => JSON.parse(message))) waiting.get(reply.id)?.(reply);
  });

  const gone = once(chromium, "exit").then(() => ({ error: { message: "Chromium has quit" } }));
  commands.on("error", () => chromium.kill());
  return async (method, params = {}, sessionId) => {
    const reply = new Promise(resolve => waiting.set(++lastId, resolve));
    commands.write(JSON.stringify({ id: lastId, method, params, sessionId }) + "\0");
    const { result, error } = await Promise.race([reply, gone]);
    if (error) throw new Error(`${method}: ${error.message}`);
    return result;
  };
}
