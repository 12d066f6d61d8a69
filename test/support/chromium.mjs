// Drives the built site in Chromium, for what a page test can't do: resetting the browser's
// graphics, and reading the screen's own pixels.
import assert from "node:assert";
import { spawn } from "node:child_process";
import { once } from "node:events";
import { mkdtemp, readFile, rm } from "node:fs/promises";
import { createServer } from "node:http";
import { tmpdir } from "node:os";
import { extname, join } from "node:path";
import { setTimeout as sleep } from "node:timers/promises";

const failure = "This browser couldn't make the picture.";

const contentTypes = {
  ".html": "text/html",
  ".css": "text/css",
  ".js": "text/javascript",
  ".wasm": "application/wasm",
};

// Without the last of these, Chromium quits after a few resets.
const usualFlags = ["--headless", "--remote-debugging-pipe", "--disable-gpu-process-crash-limit"];

// These put every canvas on a GPU that's drawn in software. Otherwise a reset spares the canvases
// that aren't on the page.
export const gpuFlags = [
  "--enable-gpu",
  "--use-angle=swiftshader",
  "--ignore-gpu-blocklist",
  "--enable-gpu-rasterization",
  "--enable-unsafe-swiftshader",
];

async function until(what, condition) {
  const deadline = Date.now() + 90_000;
  while (!(await condition())) {
    assert(Date.now() < deadline, `Gave up waiting until ${what}.`);
    await sleep(30);
  }
}

// Opens an address in a window of 1440 by 900, and takes some steps on the page.
export async function withPage(address, flags, steps) {
  const folder = await mkdtemp(join(tmpdir(), "moon-"));
  const browser = launch([`--user-data-dir=${folder}`, ...flags]);
  const server = createServer(serveSite).listen(0, "127.0.0.1");
  try {
    await browser.send("Browser.setDownloadBehavior", {
      behavior: "allowAndName",
      downloadPath: folder,
      eventsEnabled: true,
    });
    const page = await openPage(browser, folder);
    await page.resize(1440, 900);
    const url = `http://127.0.0.1:${server.address().port}${address}`;
    await page.send("Page.navigate", { url });
    await page.settle();
    await steps(page);
  } finally {
    server.close();
    await browser.close();
    await rm(folder, { recursive: true, force: true, maxRetries: 10 });
  }

  async function serveSite(request, response) {
    if (request.url == "/reset") {
      await browser.send("Browser.crashGpuProcess");
      return sleep(100).then(() => response.end());
    }

    const path = request.url.split("?")[0].replace(/^\/$/, "/index.html");
    const body = await readFile(join(process.env.SITE, path)).catch(() => null);
    response.writeHead(body ? 200 : 404, { "content-type": contentTypes[extname(path)] ?? "" });
    response.end(body);
  }
}

function launch(flags) {
  const sandbox = process.env.STET_NO_BROWSER_SANDBOX == "1" ? ["--no-sandbox"] : [];
  const child = spawn(
    process.env.CHROME_PATH ?? process.env.CHROME ?? "chromium",
    [...usualFlags, ...sandbox, ...flags],
    { stdio: ["ignore", "ignore", "ignore", "pipe", "pipe"] },
  );
  child.on("exit", (code, signal) => assert(code === 0, `Chromium stopped: ${code ?? signal}.`));

  const replies = new Map();
  const downloads = [];
  let unread = "";
  child.stdio[4].setEncoding("utf8").on("data", text => {
    const messages = (unread + text).split("\0");
    unread = messages.pop();
    for (const { id, method, params, ...reply } of messages.map(message => JSON.parse(message))) {
      replies.get(id)?.(reply);
      if (method == "Browser.downloadProgress" && params.state == "completed") {
        downloads.push(params.guid);
      }
    }
  });

  const send = (method, params, sessionId) => new Promise((resolve, reject) => {
    const id = replies.size;
    replies.set(id, ({ result, error }) => error ? reject(Error(error.message)) : resolve(result));
    child.stdio[3].write(JSON.stringify({ id, method, params, sessionId }) + "\0");
  });

  return { send, downloads, close: () => (send("Browser.close"), once(child, "exit")) };
}

async function openPage(browser, folder) {
  const { targetId } = await browser.send("Target.createTarget", { url: "about:blank" });
  const { sessionId } = await browser.send("Target.attachToTarget", { targetId, flatten: true });
  const page = {
    send: (method, params) => browser.send(method, params, sessionId),

    // Calls a function in the page.
    async run(code, ...args) {
      const { result, exceptionDetails } = await page.send("Runtime.evaluate", {
        expression: `(${code})(...${JSON.stringify(args)})`,
        awaitPromise: true,
        returnByValue: true,
      });
      assert(!exceptionDetails, result.description);
      return result.value;
    },

    resize: (width, height) => page.send("Emulation.setDeviceMetricsOverride", {
      width,
      height,
      deviceScaleFactor: 1,
      mobile: false,
    }),

    click: label => page.run(label => {
      const controls = [...document.querySelectorAll("button, label")];
      controls.find(control => (control.ariaLabel ?? control.textContent.trim()) == label).click();
    }, label),

    slide: (label, value) => page.run((label, value) => {
      const slider = document.querySelector(`input[aria-label="${label}"]`);
      slider.value = value;
      slider.dispatchEvent(new Event("input", { bubbles: true }));
    }, label, value),

    texts: selector => page.run(selector => {
      return [...document.querySelectorAll(selector)].map(element => element.textContent);
    }, selector),

    // Waits until the browser can draw both pictures, and the page says that they're sharp.
    settle: () => until("both pictures are sharp", () => page.run(async () => {
      for (const _ of [1, 2]) await new Promise(requestAnimationFrame);
      const sharp = [...document.querySelectorAll("canvas[aria-busy=false]")];
      return sharp.filter(canvas => !canvas.getContext("2d").isContextLost()).length == 2;
    })),

    resetGraphics: () => browser.send("Browser.crashGpuProcess"),

    // Gives the moments at which some steps draw on a canvas or read one. Of each kind of call,
    // those are the first and the last.
    async momentsIn(steps) {
      await page.run(watchCanvases, null);
      await steps();
      const counts = await page.run(() => window.watch.counts);
      return Object.entries(counts).flatMap(([call, count]) => {
        return [...new Set([1, count])].map(number => `${call} ${number}`);
      });
    },

    // Holds the page at one of those moments, and resets the graphics before it goes on.
    resetAt: moment => page.run(watchCanvases, moment),

    // Presses a button that saves a picture. This gives the file, or null if the page says that it
    // couldn't make one.
    async save(button, meanwhile = async () => {}) {
      const hasFailed = async () => (await page.texts(".toasts")).join().includes(failure);
      const count = browser.downloads.length;
      await page.click(button);
      await meanwhile();
      await until("a picture is saved or the page says why not", async () => {
        return browser.downloads.length > count || await hasFailed();
      });
      if (!(await hasFailed())) return readFile(join(folder, browser.downloads[count]));

      await page.run(() => document.querySelector(".toasts button").click());
      await until("the message has gone", async () => !(await hasFailed()));
      await sleep(300);
      assert(browser.downloads.length == count, "A file came with the message.");
      return null;
    },
  };

  return page;
}

// This runs in the page.
function watchCanvases(moment) {
  const isWatching = "watch" in window;
  window.watch = { moment, counts: {} };
  if (isWatching) return;
  for (const { prototype } of [
    OffscreenCanvas, OffscreenCanvasRenderingContext2D, CanvasRenderingContext2D,
  ]) {
    for (const call of Object.keys(prototype).filter(name => /Image|fillText|Blob/.test(name))) {
      const original = prototype[call];
      prototype[call] = function (...args) {
        watch.counts[call] = (watch.counts[call] ?? 0) + 1;
        if (watch.moment == `${call} ${watch.counts[call]}`) {
          const request = new XMLHttpRequest();
          request.open("POST", "/reset", false);
          request.send();
        }

        return original.apply(this, args);
      };
    }
  }
}
