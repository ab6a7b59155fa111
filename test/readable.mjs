#!/usr/bin/env node
// Every delay and pending step that the built page shows is the true one, and can be read.
import assert from "node:assert/strict";
import { withTab } from "./support/chromium.mjs";
import { openEyes, readCoordinates, readSheets, readStage } from "./support/eyes.mjs";

const matchA = "b1d3c6c4e1c3b6b5c1d2e6e5d2f4e5c5f4e3c5a5";
const castingB = "3a13c53d11f61c12b61f12e6";

async function checkMatchA(tab) {
  await tab.resume(matchA);
  assert.deepEqual(await readStage(tab), {
    tags: [
      "a5 Myrtha 2", "b5 Sylvia 2", "c3 Kitri 2", "c4 Nikiya 3",
      "d1 Giselle 3", "d3 Clara 2", "d6 Odile 1", "e3 Aurora 1",
    ],
    initials: ["e5 M", "f4 A"],
    warnings: ["c3", "d3"],
    arrows: ["c5 to a5 in 2", "e5 to c5 in 1", "f4 to e3 in 1"],
    hidden: [],
  });

  const { clear, faint } = await readSheets(tab);
  assert.deepEqual(faint, []);
  for (const step of ["e3", "c5", "a5"]) assert.ok(clear.includes(step), step);
}

async function checkMatchB(tab) {
  await tab.resume(`${castingB}a1a3c5d4a3c5f6f4c5e5`);
  assert.deepEqual(await readStage(tab), {
    tags: [
      "b6 Sylvia 2", "c1 Kitri 1", "d1 Clara 3", "e5 Aurora 3",
      "e6 Nikiya 2", "f1 Giselle 1", "f4 Myrtha 1",
    ],
    initials: ["a1 A", "f6 M"],
    warnings: [],
    arrows: ["a1 to a3 in 1", "a3 to c5 in 2", "c5 to e5 in 3", "f6 to f4 in 1"],
    hidden: [],
  });
}

async function checkCrowd(tab) {
  await tab.resume("b1d3c6c4e1c3b6b5c3d4e6f5d4c3d6b4c1d2b4c5");
  assert.deepEqual(await readStage(tab), {
    tags: [
      "b5 Sylvia 2", "c3 Kitri 2", "c4 Nikiya 3", "c5 Odile 1",
      "d1 Giselle 3", "d2 Aurora 1", "d3 Clara 2", "f5 Myrtha 2",
    ],
    initials: ["b4 O", "c1 A", "d4 K"],
    warnings: ["c3", "d3"],
    arrows: ["b4 to c5 in 1", "c1 to d2 in 1", "d4 to c3 in 1"],
    hidden: [],
  });
}

async function checkPausedBallet(tab) {
  await tab.visit(`/?ballet=${matchA}`);
  await tab.run(async () => {
    while (!document.querySelector("[type=range]")) await new Promise(requestAnimationFrame);

    const slider = document.querySelector("[type=range]");
    slider.value = 7;
    slider.dispatchEvent(new Event("input", { bubbles: true }));
  });

  const { initials, arrows, hidden } = await readStage(tab);
  assert.equal(await tab.run(() => document.querySelector(".detail").textContent), "Turn 8 of 10");
  assert.deepEqual(arrows, ["b6 to b5 in 1", "c6 to c4 in 1", "d2 to f4 in 1", "e6 to e5 in 2"]);
  assert.deepEqual(initials, ["b6 S", "c6 N", "d2 A", "e6 M"]);
  assert.deepEqual(hidden, []);
  assert.equal(await readCoordinates(tab), "abcdef123456");

  await tab.run(() => document.querySelector("[aria-label=Play]").click());
  const playing = await readStage(tab);
  assert.deepEqual([playing.initials, playing.arrows], [[], []]);
  assert.equal(await readCoordinates(tab), "");
}

// This runs in the page. It's what the stage should show, going by the cue sheets and the prompter.
function stageFromSheets() {
  const [tags, initials, warnings, arrows] = [[], [], [], []];
  const [, endangered = ""] = (window.unaimedDetail ?? "").split("Look after");
  for (const line of document.querySelectorAll(".line:not(.gone)")) {
    const [name, delay] = line.querySelector("h3").textContent.split(" ");
    const shadow = line.querySelector(".shadow b").textContent;
    let square = shadow;
    line.querySelectorAll(".step").forEach((step, i) => {
      if (!step.matches(".moving")) return;
      const to = step.textContent.slice(-2);
      arrows.push(`${square} to ${to} in ${i + 1}`);
      square = to;
    });

    tags.push(`${square} ${name} ${delay}`);
    if (square !== shadow) initials.push(`${shadow} ${name[0]}`);
    if (endangered.includes(name)) warnings.push(square);
  }

  // The saved match is there to name the position, if this fails.
  const saved = localStorage.getItem("match");
  for (const list of [tags, initials, warnings, arrows]) list.sort();
  return { saved, tags, initials, warnings, arrows, hidden: [] };
}

// This runs in the page. It makes the move that's aimed at, and then aims at the nearest to
// `center` of a few random ones. It returns false once the match is over.
async function playOn(center) {
  const squares = kind => [...document.querySelectorAll(kind)];
  const random = () => (window.seed = ((window.seed ?? 1) * 48271) % 2147483647);
  const pick = items => items[random() % items.length];
  const farness = ({ dataset: { mark } }) =>
    Math.hypot(mark.charCodeAt(0) - center.charCodeAt(0), mark[1] - center[1]);
  const click = async button => {
    button.click();
    await new Promise(requestAnimationFrame);
  };

  const aimed = document.activeElement;
  aimed.blur();
  if (aimed.matches(".target")) await click(aimed);
  if (squares(".own").length === 0) return false;

  // Choosing a dancer also brings the last move to its end.
  while (squares(".target").length === 0) await click(pick(squares(".own")));

  // The prompter says who's in danger only until a move is aimed at.
  window.unaimedDetail = document.querySelector(".detail").textContent;
  [1, 2, 3].map(_ => pick(squares(".target"))).sort((a, b) => farness(a) - farness(b))[0].focus();
  return true;
}

async function checkAgainstSheets(tab) {
  const expected = await tab.run(stageFromSheets);
  assert.deepEqual({ saved: expected.saved, ...(await readStage(tab)) }, expected);
}

// Both troupes wander toward one square, so that they crowd round it. The stage is read at each
// turn with a move aimed at, and at the end, under the petals.
async function checkMatchAround(tab, center, casting = "") {
  await tab.resume(casting);
  while (await tab.run(playOn, center)) await checkAgainstSheets(tab);

  await tab.visit("/");
  await checkAgainstSheets(tab);
  assert.deepEqual((await readSheets(tab)).faint, []);
}

await withTab(async tab => {
  await openEyes(tab);
  for (const [width, height, pixelRatio] of [[1280, 800, 2], [320, 1000, 4]]) {
    await tab.resize(width, height, pixelRatio);
    await checkCrowd(tab);
    await checkMatchA(tab);
    await checkMatchB(tab);
    await checkPausedBallet(tab);
  }

  await tab.resize(1040, 660, 2);
  for (const center of ["c3", "a6", "f1"]) await checkMatchAround(tab, center);
  await checkMatchAround(tab, "d4", castingB);
});
