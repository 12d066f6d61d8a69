#!/usr/bin/env node
// Whenever the graphics are reset, a saved picture is complete, or there's no file and the page
// says so. The moon has no cracks, which makes it quick to paint, but it has names and a caption.
import assert from "node:assert";
import { gpuFlags, withPage } from "./support/chromium.mjs";

await withPage("/?strain=0&impacts=1", gpuFlags, async page => {
  await page.resize(390, 844);
  for (const control of ["Flat map", "Crater names", "Ages"]) await page.click(control);

  const spoiled = [];
  for (const button of ["Save the flat map", "Save the portrait"]) {
    await page.settle();
    let intact;
    const moments = await page.momentsIn(async () => intact = await page.save(button));
    assert(moments.length >= 5, `${button}: only ${moments} were found.`);
    for (const moment of moments) {
      await page.resetAt(moment);
      const file = await page.save(button);
      if (file && !file.equals(intact)) spoiled.push(`${button}, at ${moment}`);
      await page.settle();
    }

    await page.resetAt(null);
    assert((await page.save(button)).equals(intact), `${button}: saving again gave another file.`);
  }

  assert.deepEqual(spoiled, []);
});
