#!/usr/bin/env node
// Wherever a ballet is paused, each shadow is on the square that her sheet gives, and the arrows
// are the steps on the sheets.
import assert from "node:assert/strict";
import { withTab } from "./support/chromium.mjs";
import { holdClock, letPass } from "./support/clock.mjs";
import { openEyes } from "./support/eyes.mjs";
import { matchA, matchC } from "./support/notations.mjs";
import { checkStoppedBallet } from "./support/stage.mjs";

async function checkBallet(tab, notation, end) {
  await tab.visit(`/?ballet=${notation}`);
  await letPass(tab, 0);
  await tab.use("Play");
  await letPass(tab, 1250);

  // A bar lasts 1,250 milliseconds, and these stops fall all over it.
  for (let stop = 0; ; stop++) {
    await letPass(tab, 50 + ((stop * 377) % 900));
    const [detail] = await tab.texts(".detail");
    if (!detail.startsWith("Turn")) return assert.equal(detail, end);
    await tab.use("Pause");
    await checkStoppedBallet(tab);
    await tab.use("Play");
  }
}

await withTab(async tab => {
  await openEyes(tab);
  await holdClock(tab);
  await tab.resize(360, 640, 2);
  await checkBallet(tab, matchC, "Curtain call");
  await checkBallet(tab, matchA, "The rest hasn't been danced yet.");
});
