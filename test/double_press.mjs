#!/usr/bin/env node
// The second press of a double click or tap never sets off a different control from the first.
import assert from "node:assert/strict";
import { withTab } from "./support/chromium.mjs";
import { matchA, matchC, returnedC } from "./support/notations.mjs";

const classicWin = "c1c3b6d4c3e5c6d5e5c5e6c4c5c3";
const soloist = { level: "soloist", troupe: "moon" };

const savedMatch = () => JSON.parse(localStorage.getItem("match"));
const hasWarnings = () => document.querySelector("[role=switch]").checked;

// `way` is how each control is pressed, and `usuallyAcross` is how far from its left edge.
async function checkButtonsUnderStage(tab, way, usuallyAcross) {
  const pressTwice = async (words, across = usuallyAcross) => {
    const point = await tab.pointOn(words, { across });
    await tab.press(point, way);
    await tab.press(point, { ...way, after: 150, clickCount: way.secondCount });
    return tab.run(savedMatch);
  };

  await tab.resume(matchC);
  assert.equal((await pressTwice("Change places")).notation, returnedC);
  assert.equal(await tab.run(hasWarnings), true);

  await tab.resume(classicWin, soloist);
  assert.equal((await pressTwice("Face the Principal")).opponent.level, "principal");
  assert.deepEqual(await tab.texts(".headline"), ["Your cue, Sun. Choose a dancer."]);

  // The left end of this button gives way to the ballet's slider.
  await tab.resume(matchC);
  await pressTwice("Watch the ballet", 0.1);
  assert.equal(await tab.run(() => document.querySelectorAll("[aria-label=Pause]").length), 1);
  await tab.use("Back to the game");

  await pressTwice("Warnings");
  assert.equal(await tab.run(() => localStorage.getItem("warnings")), "true");

  // Undo stays where it is in match A, and moves aside once match C is no longer over.
  for (const notation of [matchA, matchC]) {
    await tab.resume(notation);
    assert.equal((await pressTwice("Undo")).notation, notation.slice(0, -8));
  }
}

await withTab(async tab => {
  // A browser may or may not count the two clicks as a double one.
  await tab.resize(1366, 768);
  await checkButtonsUnderStage(tab, { secondCount: 2 }, 0.5);
  await checkButtonsUnderStage(tab, { secondCount: 1 }, 0.2);
  await tab.resize(360, 740);
  await checkButtonsUnderStage(tab, { secondCount: 1 }, 0.5);
  await checkButtonsUnderStage(tab, { isTouch: true }, 0.5);
});
