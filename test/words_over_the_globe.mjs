#!/usr/bin/env node
// Words on the stage are easy to read, whatever is behind them on the screen.
import assert from "node:assert";
import { withPage } from "./support/chromium.mjs";

// This runs in the page, on a screenshot that was taken with the letters left out.
async function faintWords(screenshot, selector) {
  const bytes = Uint8Array.from(atob(screenshot), letter => letter.charCodeAt(0));
  const screen = await createImageBitmap(new Blob([bytes]));
  const pen = new OffscreenCanvas(screen.width, screen.height).getContext("2d");
  const lightnessIn = (...box) => {
    const linear = [...pen.getImageData(...box).data].map(level => (level / 255) ** 2.2);
    return Array.from({ length: linear.length / 4 }, (_, i) => {
      return 0.2126 * linear[4 * i] + 0.7152 * linear[4 * i + 1] + 0.0722 * linear[4 * i + 2];
    });
  };

  const shown = [...document.querySelectorAll(selector)].filter(element => {
    return element.checkVisibility({ visibilityProperty: true });
  });
  return shown.filter(element => {
    pen.drawImage(screen, 0, 0);
    const letters = new Range();
    letters.selectNodeContents(element);
    const { x, y, width, height } = letters.getBoundingClientRect();
    const behind = lightnessIn(x, y, width, height);
    pen.fillStyle = getComputedStyle(element).color;
    pen.fillRect(0, 0, 1, 1);
    const [ink] = lightnessIn(0, 0, 1, 1);

    // That's the least contrast that WCAG allows. A star or two behind a word does no harm.
    return behind.filter(ground => (ink + 0.05) / (ground + 0.05) < 4.5).length > 12;
  }).map(element => element.textContent);
}

async function hardToRead(page, selector) {
  await page.settle();
  await page.run(() => {
    const stage = document.querySelector(".stage");
    stage.style.webkitTextFillColor = "transparent";
    stage.scrollIntoView({ behavior: "instant" });
  });
  const { data } = await page.send("Page.captureScreenshot");
  return page.run(faintWords, data, selector);
}

await withPage("/", [], async page => {
  await page.resize(390, 420);
  assert.deepEqual(await page.texts(".stage [role=tab]"), ["Portrait", "Flat map"]);
  assert.deepEqual(await hardToRead(page, ".stage [role=tab]"), []);
});

// This moon has a long name and large counts, and the sun is behind us, so all of it is bright.
await withPage("/?moon=606&strain=100&impacts=12", [], async page => {
  await page.slide("Sun on the portrait", 0);
  const faint = [];
  for (const view of ["Show all", "Zoom in"]) {
    await page.click(view);
    for (const [width, height] of [
      [320, 256], [320, 340], [320, 420], [390, 340], [390, 420], [390, 844], [568, 320],
      [640, 420], [640, 800], [1088, 548], [1088, 620], [1280, 720],
    ]) {
      await page.resize(width, height);
      const words = await hardToRead(page, ".stage :is([role=tab], hgroup > *, .hint)");
      if (words.length > 0) faint.push(`${view}, ${width} by ${height}: ${words.join(" / ")}`);
    }
  }

  assert.equal(faint.join("\n"), "");
});
