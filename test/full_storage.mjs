#!/usr/bin/env node
// Storage that's really full still takes a shorter text, which a page test's doesn't. So a new
// match could be saved over the old one, with no room to keep that as the previous match.
import assert from "node:assert/strict";
import { withTab } from "./support/chromium.mjs";

const matchA = "b1d3c6c4e1c3b6b5c1d2e6e5d2f4e5c5f4e3c5a5";

function fillStorage() {
  let filler = "";
  for (let size = 2 ** 23; size >= 1; size /= 2) {
    try {
      localStorage.setItem("filler", filler + "x".repeat(size));
      filler += "x".repeat(size);
    } catch {
      // That much doesn't fit, and half as much may.
    }
  }
}

async function click(label) {
  [...document.querySelectorAll("button")].find(it => it.textContent === label).click();
  await new Promise(requestAnimationFrame);
}

const scores = () =>
  [...document.querySelectorAll(".sheet dd")].map(it => it.textContent).join(" ");

await withTab(async tab => {
  await tab.resume(matchA);
  await tab.run(fillStorage);
  for (const label of ["New match", "Raise the curtain"]) await tab.run(click, label);

  assert.equal(await tab.run(scores), "0 0 24 0 0 24");
  await tab.visit("/");
  assert.equal(await tab.run(scores), "0 9 19 0 5 19");
});
