#!/usr/bin/env node
// Every delay and pending step that the built page shows is the true one, and can be read.
import assert from "node:assert/strict";
import { withTab } from "./support/chromium.mjs";
import { openEyes, readCoordinates, readSheets, readStage } from "./support/eyes.mjs";
import { castingB, castingC, matchA, matchB } from "./support/notations.mjs";
import { checkMatchAround, expectStage } from "./support/stage.mjs";

async function checkMatchA(tab) {
  await tab.resume(matchA);
  await expectStage(tab, {
    tags: [
      "a5 Myrtha 2", "b5 Sylvia 2", "c3 Kitri 2", "c4 Nikiya 3",
      "d1 Giselle 3", "d3 Clara 2", "d6 Odile 1", "e3 Aurora 1",
    ],
    initials: ["e5 M", "f4 A"],
    warnings: ["c3", "d3"],
    arrows: ["c5 to a5 in 2", "e5 to c5 in 1", "f4 to e3 in 1"],
    hidden: [],
  });

  const { clear, faint } = await readSheets(tab);
  assert.deepEqual(faint, []);
  for (const step of ["e3", "c5", "a5"]) assert.ok(clear.includes(step), step);
}

async function checkMatchB(tab) {
  await tab.resume(matchB);
  await expectStage(tab, {
    tags: [
      "b6 Sylvia 2", "c1 Kitri 1", "d1 Clara 3", "e5 Aurora 3",
      "e6 Nikiya 2", "f1 Giselle 1", "f4 Myrtha 1",
    ],
    initials: ["a1 A", "f6 M"],
    warnings: [],
    arrows: ["a1 to a3 in 1", "a3 to c5 in 2", "c5 to e5 in 3", "f6 to f4 in 1"],
    hidden: [],
  });
}

async function checkCrowd(tab) {
  await tab.resume("b1d3c6c4e1c3b6b5c3d4e6f5d4c3d6b4c1d2b4c5");
  await expectStage(tab, {
    tags: [
      "b5 Sylvia 2", "c3 Kitri 2", "c4 Nikiya 3", "c5 Odile 1",
      "d1 Giselle 3", "d2 Aurora 1", "d3 Clara 2", "f5 Myrtha 2",
    ],
    initials: ["b4 O", "c1 A", "d4 K"],
    warnings: ["c3", "d3"],
    arrows: ["b4 to c5 in 1", "c1 to d2 in 1", "d4 to c3 in 1"],
    hidden: [],
  });
}

async function checkCoordinates(tab) {
  await tab.resume(castingC);
  assert.equal(await readCoordinates(tab), "abcdef123456");
}

async function checkPausedBallet(tab) {
  await tab.visit(`/?ballet=${matchA}`);
  await tab.seek(7);

  const { initials, arrows, hidden } = await readStage(tab);
  assert.equal(await tab.run(() => document.querySelector(".detail").textContent), "Turn 8 of 10");
  assert.deepEqual(arrows, ["b6 to b5 in 1", "c6 to c4 in 1", "d2 to f4 in 1", "e6 to e5 in 2"]);
  assert.deepEqual(initials, ["b6 S", "c6 N", "d2 A", "e6 M"]);
  assert.deepEqual(hidden, []);
  assert.equal(await readCoordinates(tab), "abcdef123456");

  await tab.run(() => document.querySelector("[aria-label=Play]").click());
  const playing = await readStage(tab);
  assert.deepEqual([playing.initials, playing.arrows], [[], []]);
  assert.equal(await readCoordinates(tab), "");
}

await withTab(async tab => {
  await openEyes(tab);
  const windows = [[1280, 800, 2], [1040, 660, 2], [360, 1000, 3], [320, 1000, 4]];
  for (const [width, height, pixelRatio] of windows) {
    await tab.resize(width, height, pixelRatio);
    await checkCrowd(tab);
    await checkMatchA(tab);
    await checkMatchB(tab);
    await checkCoordinates(tab);
    await checkPausedBallet(tab);
  }

  await tab.resize(360, 1000, 3);
  await checkMatchAround(tab, "c5", castingB);

  // A phone is turned, or a window is dragged wider, with no reload.
  for (let width = 360; width <= 680; width += 16) {
    await tab.resize(width, 640, 2);
    assert.deepEqual([width, (await readStage(tab)).hidden], [width, []]);
  }
});
