#!/usr/bin/env node
// The graphics are reset soon after the opening moon's pictures are asked for.
import assert from "node:assert";
import { setTimeout as sleep } from "node:timers/promises";
import { gpuFlags, withPage } from "./support/chromium.mjs";

await withPage("/", gpuFlags, async page => {
  for (const button of ["Save the flat map", "Save the portrait"]) {
    const intact = await page.save(button);
    for (const delay of [400, 800, 1200]) {
      const file = await page.save(button, () => sleep(delay).then(page.resetGraphics));
      assert(!file || file.equals(intact), `${button}: a reset after ${delay} ms spoiled it.`);
    }

    await page.settle();
    assert((await page.save(button)).equals(intact), `${button}: saving again gave another file.`);
  }
});
