#!/usr/bin/env node
// Every delay and pending step that the built page shows is the true one, and can be read.
import assert from "node:assert/strict";
import { withTab } from "./support/chromium.mjs";
import { openEyes, readSheets, readStage } from "./support/eyes.mjs";

const matchA = "b1d3c6c4e1c3b6b5c1d2e6e5d2f4e5c5f4e3c5a5";

async function checkMatchA(tab) {
  await tab.resume(matchA);
  assert.deepEqual(await readStage(tab), {
    tags: [
      "a5 Myrtha 2", "b5 Sylvia 2", "c3 Kitri 2", "c4 Nikiya 3",
      "d1 Giselle 3", "d3 Clara 2", "d6 Odile 1", "e3 Aurora 1",
    ],
    warnings: ["c3", "d3"],
    arrows: ["c5 to a5 in 2", "e5 to c5 in 1", "f4 to e3 in 1"],
    hidden: [],
  });

  const { clear, faint } = await readSheets(tab);
  assert.deepEqual(faint, []);
  for (const step of ["e3", "c5", "a5"]) assert.ok(clear.includes(step), step);
}

async function checkCrowd(tab) {
  await tab.resume("b1d3c6c4e1c3b6b5c3d4e6f5d4c3d6b4c1d2b4c5");
  assert.deepEqual(await readStage(tab), {
    tags: [
      "b5 Sylvia 2", "c3 Kitri 2", "c4 Nikiya 3", "c5 Odile 1",
      "d1 Giselle 3", "d2 Aurora 1", "d3 Clara 2", "f5 Myrtha 2",
    ],
    warnings: ["c3", "d3"],
    arrows: ["b4 to c5 in 1", "c1 to d2 in 1", "d4 to c3 in 1"],
    hidden: [],
  });
}

// This runs in the page. It's what the stage should show, going by the cue sheets and the prompter.
function stageFromSheets() {
  const [tags, warnings, arrows] = [[], [], []];
  const [, endangered = ""] = document.querySelector(".detail").textContent.split("Look after");
  for (const line of document.querySelectorAll(".line:not(.gone)")) {
    const [name, delay] = line.querySelector("h3").textContent.split(" ");
    let square = line.querySelector(".shadow b").textContent;
    line.querySelectorAll(".step").forEach((step, i) => {
      if (!step.matches(".moving")) return;
      const to = step.textContent.slice(-2);
      arrows.push(`${square} to ${to} in ${i + 1}`);
      square = to;
    });

    tags.push(`${square} ${name} ${delay}`);
    if (endangered.includes(name)) warnings.push(square);
  }

  return { tags: tags.sort(), warnings: warnings.sort(), arrows: arrows.sort(), hidden: [] };
}

const squaresWith = (tab, kind) =>
  tab.run(it => [...document.querySelectorAll(it)].map(button => button.dataset.mark), kind);
const send = (tab, square, method) =>
  tab.run((it, name) => document.querySelector(`[data-mark=${it}]`)[name](), square, method);

// Both troupes wander toward one square, so that they crowd round it. The stage is read at each
// turn with a move aimed at, and at the end, under the petals.
async function checkMatchAround(tab, center) {
  let seed = center.charCodeAt(0) * center.charCodeAt(1);
  const pick = items => items[(seed = (seed * 48271) % 2147483647) % items.length];
  const farness = it => Math.hypot(it.charCodeAt(0) - center.charCodeAt(0), it[1] - center[1]);
  const check = async expected => {
    const saved = await tab.run(() => localStorage.getItem("match"));
    assert.deepEqual({ saved, ...(await readStage(tab)) }, { saved, ...expected });
  };

  await tab.resume("");
  for (let own; (own = await squaresWith(tab, ".own")).length > 0; ) {
    // Choosing a dancer also brings the last move to its end.
    await send(tab, pick(own), "click");
    const expected = await tab.run(stageFromSheets);
    const targets = await squaresWith(tab, ".target");
    if (targets.length === 0) continue;
    const [to] = [1, 2, 3].map(_ => pick(targets)).sort((a, b) => farness(a) - farness(b));
    await send(tab, to, "focus");
    await check(expected);
    await send(tab, to, "click");
    await send(tab, to, "blur");
  }

  await tab.visit("/");
  await check(await tab.run(stageFromSheets));
  assert.deepEqual((await readSheets(tab)).faint, []);
}

await withTab(async tab => {
  await openEyes(tab);
  for (const [width, height, pixelRatio] of [[1280, 800, 2], [320, 1000, 4]]) {
    await tab.resize(width, height, pixelRatio);
    await checkCrowd(tab);
    await checkMatchA(tab);
  }

  await tab.resize(1280, 800, 2);
  for (const center of ["c3", "a6", "e5", "f1"]) await checkMatchAround(tab, center);
});
