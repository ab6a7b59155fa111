#!/usr/bin/env node
// A note that can't sound when its step is danced is never played.
import assert from "node:assert/strict";
import { withTab } from "./support/chromium.mjs";
import { holdClock, letPass } from "./support/clock.mjs";

// The Soloist answers this with a catch, which has ten notes.
const beforeCatch = "b1d3c6c4e1c3b6b5c1d2e6e5d2f4e5c5f4e3";
const soloist = { level: "soloist", troupe: "moon" };

// This runs in the page, before the page does. It notes the pitch of each note that's started.
function listen() {
  const { start } = OscillatorNode.prototype;
  window.notes = [];
  OscillatorNode.prototype.start = function (...args) {
    notes.push(Math.round(12 * Math.log2(this.frequency.value / 261.63)));
    start.apply(this, args);
  };

  window.AudioContext = class extends AudioContext {
    constructor() {
      super();
      window.audio = this;
    }
  };
}

const takeNotes = tab => tab.run(() => notes.splice(0));

// The dance waits for the speakers, so a slow machine makes no note late.
const untilAwake = tab =>
  tab.run(async () => {
    for (let frame = 0; frame < 300 && window.audio?.state !== "running"; frame++) {
      await new Promise(requestAnimationFrame);
    }
  });

const untilCue = tab =>
  tab.run(async () => {
    while (!document.querySelector(".own")) await new Promise(requestAnimationFrame);
  });

// In the game, a beat lasts 250 milliseconds.
async function dance(tab, beats) {
  for (let beat = 0; beat < beats; beat++) await letPass(tab, 251);
}

async function clickSquare(tab, name) {
  const point = await tab.run(name => {
    const square = document.querySelector(`[data-mark=${name}]`);
    const { x, y, width, height } = square.getBoundingClientRect();
    return { x: x + width / 2, y: y + height / 2 };
  }, name);
  await tab.press(point);
}

async function checkFirstClick(tab) {
  await tab.resume(beforeCatch, soloist);
  await untilCue(tab);
  await dance(tab, 9);
  for (const name of ["d1", "d2"]) await clickSquare(tab, name);
  await untilAwake(tab);
  await dance(tab, 3);

  // These are Giselle's step to d2, and the step of Aurora's shadow to e3.
  assert.deepEqual(await takeNotes(tab), [14, 19]);
  await untilCue(tab);
  await dance(tab, 1);
  assert.equal((await takeNotes(tab)).length, 1);
}

await withTab(async tab => {
  await tab.resize(400, 600);
  await tab.runInEveryPage(listen);
  await holdClock(tab);
  await checkFirstClick(tab);
}, ["--autoplay-policy=document-user-activation-required"]);
