#!/usr/bin/env node
// Every delay and pending step that the built page shows is the true one, and can be read.
import assert from "node:assert/strict";
import { withTab } from "./support/chromium.mjs";
import { openEyes, readSheets, readStage } from "./support/eyes.mjs";

const matchA = "b1d3c6c4e1c3b6b5c1d2e6e5d2f4e5c5f4e3c5a5";

async function checkMatchA(tab) {
  await tab.resume(matchA);
  assert.deepEqual(await readStage(tab), {
    tags: [
      "a5 Myrtha 2", "b5 Sylvia 2", "c3 Kitri 2", "c4 Nikiya 3",
      "d1 Giselle 3", "d3 Clara 2", "d6 Odile 1", "e3 Aurora 1",
    ],
    warnings: ["c3", "d3"],
    arrows: ["c5 to a5 in 2", "e5 to c5 in 1", "f4 to e3 in 1"],
    hidden: [],
  });

  const { clear, faint } = await readSheets(tab);
  assert.deepEqual(faint, []);
  for (const step of ["e3", "c5", "a5"]) assert.ok(clear.includes(step), step);
}

async function checkCrowd(tab) {
  await tab.resume("b1d3c6c4e1c3b6b5c3d4e6f5d4c3d6b4c1d2b4c5");
  assert.deepEqual(await readStage(tab), {
    tags: [
      "b5 Sylvia 2", "c3 Kitri 2", "c4 Nikiya 3", "c5 Odile 1",
      "d1 Giselle 3", "d2 Aurora 1", "d3 Clara 2", "f5 Myrtha 2",
    ],
    warnings: ["c3", "d3"],
    arrows: ["b4 to c5 in 1", "c1 to d2 in 1", "d4 to c3 in 1"],
    hidden: [],
  });
}

await withTab(async tab => {
  await openEyes(tab);
  for (const [width, height, pixelRatio] of [[1280, 800, 2], [320, 1000, 4]]) {
    await tab.resize(width, height, pixelRatio);
    await checkCrowd(tab);
    await checkMatchA(tab);
  }
});
