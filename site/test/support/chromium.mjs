// Drives the built site in Chromium, for what a page test can't set, such as the font size.
import { spawn } from "node:child_process";
import { once } from "node:events";
import { mkdtempSync, readFileSync, rmSync } from "node:fs";
import { createServer } from "node:http";
import { tmpdir } from "node:os";
import { extname, join } from "node:path";

const types = { ".html": "text/html", ".js": "text/javascript", ".svg": "image/svg+xml" };

async function serve(site) {
  const server = createServer((request, response) => {
    const { pathname } = new URL(request.url, "http://localhost");
    const file = join(site, pathname === "/" ? "index.html" : pathname);
    try {
      response.setHeader("content-type", types[extname(file)] ?? "text/plain").end(readFileSync(file));
    } catch {
      response.writeHead(404).end();
    }
  });
  await once(server.listen(0, "127.0.0.1"), "listening");
  return server;
}

// Returns a function that sends a command of the DevTools protocol, and waits for its answer.
function connect(chromium) {
  const waiting = new Map();
  let unread = "";
  let lastId = 0;
  chromium.stdio[4].setEncoding("utf8").on("data", (chunk) => {
    const messages = (unread + chunk).split("\0");
    unread = messages.pop();
    for (const message of messages.map((text) => JSON.parse(text))) waiting.get(message.id)?.(message);
  });
  return (method, params = {}, sessionId) =>
    new Promise((resolve, reject) => {
      waiting.set(++lastId, ({ result, error }) => (error ? reject(new Error(`${method}: ${error.message}`)) : resolve(result)));
      chromium.stdio[3].write(JSON.stringify({ id: lastId, method, params, sessionId }) + "\0");
    });
}

// Opens a tab in a browser of its own, which has nothing saved.
async function openTab(send, origin, { fontSize, hasTouch }) {
  const { browserContextId } = await send("Target.createBrowserContext");
  const { targetId } = await send("Target.createTarget", { url: "about:blank", browserContextId });
  const { sessionId } = await send("Target.attachToTarget", { targetId, flatten: true });
  const command = (method, params) => send(method, params, sessionId);
  await command("Page.setFontSizes", { fontSizes: { standard: fontSize } });
  await command("Emulation.setTouchEmulationEnabled", { enabled: hasTouch });
  await command("Emulation.setFocusEmulationEnabled", { enabled: true });
  await command("Emulation.setEmulatedMedia", { features: [{ name: "prefers-reduced-motion", value: "reduce" }] });

  const tab = {
    // Calls a function in the page, once that has been drawn.
    async run(inPage, ...values) {
      const expression = `new Promise(requestAnimationFrame).then(() => (${inPage})(...${JSON.stringify(values)}))`;
      const { result, exceptionDetails } = await command("Runtime.evaluate", { expression, awaitPromise: true, returnByValue: true });
      if (exceptionDetails) throw new Error(exceptionDetails.exception.description);
      return result.value;
    },
    async visit(query) {
      await command("Page.navigate", { url: `${origin}/${query}` });
      while (!(await tab.run(() => document.querySelector("footer") !== null)));
    },
    resize: (width, height) => command("Emulation.setDeviceMetricsOverride", { width, height, deviceScaleFactor: 1, mobile: false }),
    // Presses Enter on the control that has this label.
    async press(label) {
      await tab.run((wanted) => {
        const controls = [...document.querySelectorAll("button, [role=button]")];
        controls.find((control) => (control.ariaLabel ?? control.textContent) === wanted).focus();
      }, label);
      const enter = { key: "Enter", windowsVirtualKeyCode: 13 };
      await command("Input.dispatchKeyEvent", { type: "keyDown", text: "\r", ...enter });
      await command("Input.dispatchKeyEvent", { type: "keyUp", ...enter });
    },
  };
  return tab;
}

// Calls `use` with a function that opens tabs, and then stops the browser and the server.
export async function withChromium(site, use) {
  const server = await serve(site);
  const profile = mkdtempSync(join(tmpdir(), "lake-all-"));
  const chromium = spawn(
    process.env.CHROME_PATH ?? "chromium",
    ["--headless", "--no-sandbox", "--disable-gpu", "--remote-debugging-pipe", `--user-data-dir=${profile}`],
    { stdio: ["ignore", "ignore", "ignore", "pipe", "pipe"] },
  );
  const send = connect(chromium);
  try {
    await use((device) => openTab(send, `http://127.0.0.1:${server.address().port}`, device));
  } finally {
    send("Browser.close");
    await once(chromium, "exit");
    server.close();
    rmSync(profile, { recursive: true, force: true, maxRetries: 5 });
  }
}
