// Opens the built site in Chromium. Unlike a page test, this has real timers and real files.
import { spawn } from "node:child_process";
import { once } from "node:events";
import { mkdtemp, readFile, rm, writeFile } from "node:fs/promises";
import { createServer } from "node:http";
import { tmpdir } from "node:os";
import { extname, join } from "node:path";
import { setTimeout as sleep } from "node:timers/promises";

const patienceMs = 60_000;
const contentTypes = { ".html": "text/html", ".js": "text/javascript", ".css": "text/css" };

export async function withBuiltPage(steps) {
  const folder = await mkdtemp(join(tmpdir(), "mailroom-"));
  const server = createServer(serveSite).listen(0, "127.0.0.1");
  await once(server, "listening");
  const chromium = startChromium(folder);
  const exited = once(chromium, "exit");
  const send = connect(chromium);
  const openPage = async () => new Page(await openTab(send), server.address().port, folder);
  try {
    await steps(await openPage(), openPage);
  } finally {
    chromium.kill();
    await exited;
    server.close();
    await rm(folder, { recursive: true, force: true, maxRetries: 10 });
  }
}

async function serveSite(request, response) {
  const { pathname } = new URL(request.url, "http://127.0.0.1");
  const file = extname(pathname) ? pathname : "index.html";
  const body = await readFile(join(process.env.SITE, file)).catch(() => undefined);
  response.writeHead(body ? 200 : 404, { "content-type": contentTypes[extname(file)] ?? "" });
  response.end(body);
}

function startChromium(folder) {
  const flags = ["--headless", "--remote-debugging-pipe", `--user-data-dir=${folder}/profile`];

  // This is the setting that Stet's own page tests follow.
  if (process.env.STET_NO_BROWSER_SANDBOX === "1") flags.push("--no-sandbox");
  return spawn(process.env.CHROME_PATH ?? "chromium", flags, {
    stdio: ["ignore", "ignore", "ignore", "pipe", "pipe"],
  });
}

// Returns a function that sends a command of the DevTools protocol.
function connect(chromium) {
  const replies = [];
  let unread = "";
  chromium.stdio[4].setEncoding("utf8").on("data", (piece) => {
    const messages = (unread + piece).split("\0");
    unread = messages.pop();
    for (const message of messages.map((text) => JSON.parse(text))) replies[message.id]?.(message);
  });

  return async function send(method, params, sessionId) {
    const command = { id: replies.length, method, params, sessionId };
    chromium.stdio[3].write(JSON.stringify(command) + "\0");
    const { result, error } = await new Promise((resolve) => replies.push(resolve));
    if (error) throw new Error(`${method}: ${error.message}`);
    return result;
  };
}

// Returns the same, for a new tab.
async function openTab(send) {
  const { targetId } = await send("Target.createTarget", { url: "about:blank" });
  const { sessionId } = await send("Target.attachToTarget", { targetId, flatten: true });
  return (method, params) => send(method, params, sessionId);
}

class Page {
  constructor(send, port, folder) {
    Object.assign(this, { send, port, folder });
  }

  async visit(path) {
    await this.send("Page.navigate", { url: `http://127.0.0.1:${this.port}${path}` });
  }

  async evaluate(expression) {
    const { result, exceptionDetails } = await this.send("Runtime.evaluate", { expression });
    if (exceptionDetails) throw new Error(`${expression}: ${result.description}`);
    return result;
  }

  // Sets the computer's clock to noon on that day, without firing any timer.
  async setDay(day) {
    const source = `{
      const offset = new Date("${day}T12:00").getTime() - Math.floor(performance.now());
      Date.now = () => offset + Math.floor(performance.now());
    }`;
    await this.send("Page.enable");
    await this.send("Page.addScriptToEvaluateOnNewDocument", { source });
    await this.evaluate(source);
  }

  async screen() {
    return (await this.evaluate(`document.body?.innerText ?? ""`)).value.replace(/\s+/g, " ");
  }

  // Waits for any of the texts to show, and returns the first that does.
  async waitFor(...texts) {
    for (const deadline = Date.now() + patienceMs; Date.now() < deadline; await sleep(10)) {
      const screen = await this.screen();
      const found = texts.find((text) => screen.includes(text));
      if (found) return found;
    }

    throw new Error(`The page never showed "${texts[0]}". It shows: ${await this.screen()}`);
  }

  async click(label) {
    await this.evaluate(`[...document.querySelectorAll("a, button")]
      .find((control) => control.innerText.trim() === ${JSON.stringify(label)}).click()`);
  }

  async type(selector, text) {
    await this.evaluate(`document.querySelector(${JSON.stringify(selector)}).focus()`);
    await this.send("Input.insertText", { text });
  }

  async chooseFile(contents) {
    const file = join(this.folder, "backup.json");
    await writeFile(file, contents);
    const { objectId } = await this.evaluate(`document.querySelector("input[type=file]")`);
    await this.send("DOM.setFileInputFiles", { objectId, files: [file] });
  }
}
