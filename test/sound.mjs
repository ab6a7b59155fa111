#!/usr/bin/env node
// A note that can't sound when its step is danced is never played.
import assert from "node:assert/strict";
import { withTab } from "./support/chromium.mjs";
import { holdClock, letPass } from "./support/clock.mjs";
import { castingC } from "./support/notations.mjs";
import { repeatableRandom } from "./support/random.mjs";

// The Soloist answers this with a catch, which has ten notes.
const beforeCatch = "b1d3c6c4e1c3b6b5c1d2e6e5d2f4e5c5f4e3";
const soloist = { level: "soloist", troupe: "moon" };

// This runs in the page, before the page does. It notes the pitch of each note that's started.
function listen() {
  const { start } = OscillatorNode.prototype;
  window.notes = [];
  OscillatorNode.prototype.start = function (...args) {
    notes.push(Math.round(12 * Math.log2(this.frequency.value / 261.63)));
    start.apply(this, args);
  };

  window.AudioContext = class extends AudioContext {
    constructor() {
      super();
      window.audio = this;
    }
  };
}

const takeNotes = tab => tab.run(() => notes.splice(0));

// The dance waits for the speakers, so a slow machine makes no note late.
const untilAwake = tab =>
  tab.run(async () => {
    for (let frame = 0; frame < 300 && window.audio?.state !== "running"; frame++) {
      await new Promise(requestAnimationFrame);
    }
  });

const untilCue = tab =>
  tab.run(async () => {
    while (!document.querySelector(".own")) await new Promise(requestAnimationFrame);
  });

// In the game, a beat lasts 250 milliseconds.
async function dance(tab, beats) {
  for (let beat = 0; beat < beats; beat++) await letPass(tab, 251);
}

const clickSquare = async (tab, name) => tab.press(await tab.pointOn(name));

async function checkFirstClick(tab) {
  await tab.resume(beforeCatch, soloist);
  await untilCue(tab);
  await dance(tab, 9);
  for (const name of ["d1", "d2"]) await clickSquare(tab, name);
  await untilAwake(tab);
  await dance(tab, 3);

  // These are Giselle's step to d2, and the step of Aurora's shadow to e3.
  assert.deepEqual(await takeNotes(tab), [14, 19]);
  await untilCue(tab);
  await dance(tab, 1);
  assert.equal((await takeNotes(tab)).length, 1);
}

// This runs in the page. A call, say, takes the speakers away until it's over.
async function interrupt(isInterrupted) {
  await (isInterrupted ? audio.suspend() : audio.resume());
}

// The pitch and the beat of each note of match C's first catch.
const sparkles = [16, 19, 21, 24, 26, 28, 31, 33].map((pitch, i) => [pitch, 3 + i / 3]);
const written = [[16, 0], [16, 1], ...sparkles];

// The speakers come and go, and frames are held up, as in a tab that's hidden for a moment. A note
// starts just if they're there when the dance passes it, and it's within half a bar of its beat.
async function checkOutages(tab) {
  const { below } = repeatableRandom();
  await tab.resume(`${castingC}f1d3e6c4`);
  for (let round = 0; round < 12; round++) {
    for (const name of ["d3", "b5"]) await clickSquare(tab, name);
    await untilAwake(tab);
    for (let beat = 0; beat < 6; ) {
      const [isInterrupted, beats] = [below(3) === 0, below(4) === 0 ? 3.1 : 0.71];
      await tab.run(interrupt, isInterrupted);
      await letPass(tab, 250 * beats);
      beat += beats;
      const isDue = ([, at]) => !isInterrupted && at < beat && beat - at <= Math.min(beats, 1.5);
      assert.deepEqual(
        { round, beat, notes: await takeNotes(tab) },
        { round, beat, notes: written.filter(isDue).map(([pitch]) => pitch) },
      );
    }

    await tab.run(interrupt, false);
    await tab.use("Undo");
  }
}

await withTab(async tab => {
  await tab.resize(400, 600);
  await tab.runInEveryPage(listen);
  await holdClock(tab);
  await checkFirstClick(tab);
  await checkOutages(tab);
}, ["--autoplay-policy=document-user-activation-required"]);
