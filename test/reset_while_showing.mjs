#!/usr/bin/env node
// After a reset of the graphics, both pictures come back by themselves, complete and as they were.
import assert from "node:assert";
import { setTimeout as sleep } from "node:timers/promises";
import { gpuFlags, withPage } from "./support/chromium.mjs";

// A checksum of each picture's pixels.
function picturesOn(page) {
  return page.run(() => Promise.all([...document.querySelectorAll("canvas")].map(async canvas => {
    const bytes = new TextEncoder().encode(canvas.toDataURL());
    return new Uint32Array(await crypto.subtle.digest("SHA-1", bytes)).join();
  })));
}

const lost = [];

async function expectBack(page, pictures, cause) {
  await sleep(300);  // The page hears of a reset a moment after it happens.
  await page.settle();
  if (`${await picturesOn(page)}` != `${pictures}`) lost.push(cause);
}

async function checkResets(page) {
  await page.slide("Age", 12);
  for (const control of ["Flat map", "Ages", "Crater names"]) await page.click(control);
  await page.run(() => document.querySelector(".chronicle li button").click());
  await sleep(1000);  // The small globe turns to the scar.
  await page.settle();
  const pictures = await picturesOn(page);
  const story = await page.texts(".chronicle");
  assert.match(story[0], /in age 12.*Watch it happen/);

  await page.resetGraphics();
  await expectBack(page, pictures, "a reset with the page idle");

  // Swapping the pictures paints both of them afresh, on new canvases.
  const show = plate => page.click(plate).then(page.settle);
  await show("Portrait");
  const moments = await page.momentsIn(() => show("Flat map"));
  assert(moments.length >= 5, `Only ${moments} were found.`);
  for (const moment of moments) {
    await page.resetAt(null);
    await show("Portrait");
    await page.resetAt(moment);
    await show("Flat map");
    await expectBack(page, pictures, `a reset at ${moment}`);
  }

  for (const gap of [250, 600]) {
    await page.resetGraphics();
    await sleep(gap);
    await page.resetGraphics();
    await expectBack(page, pictures, `two resets ${gap} ms apart`);
  }

  assert.deepEqual(await page.texts(".chronicle"), story);
}

for (const flags of [[], gpuFlags]) await withPage("/", flags, checkResets);
assert.deepEqual(lost, []);
