#!/usr/bin/env node
// Each control of each screen is pressed twice. If the first press leaves something else at that
// spot, the second has to change nothing. Undo is the exception, which double_press.mjs tries.
import assert from "node:assert/strict";
import { withTab } from "./support/chromium.mjs";
import { holdClock } from "./support/clock.mjs";
import { castingC, matchC } from "./support/notations.mjs";

const underStage = ".center .controls button:enabled";

// The saved match, the buttons that lead from it to the screen, and the controls to press there.
const screens = [
  ["", [], `header button, ${underStage}`],
  [matchC, [], underStage],
  [matchC, ["Watch the ballet"], underStage],
  [castingC.slice(0, -3), [], underStage],
  ["", ["Teach me", "c2", "e4"], underStage],
  [matchC, ["Dance again", "New match"], "dialog button"],
  [matchC, ["Rehearsals"], "dialog li:nth-child(3n) button, dialog footer button"],
];

// These run in the page.
const remember = ({ selector, index }) => {
  window.pressed = document.querySelectorAll(selector)[index];
};

const isStillThere = ({ x, y }) => pressed.contains(document.elementFromPoint(x, y));

const readPage = () => ({
  words: document.body.innerText,
  saved: { ...localStorage },
  fields: [...document.querySelectorAll("input, select")].map(it => [it.value, it.checked]),
  open: document.querySelectorAll(":open").length,
});

let seed = 0;

async function checkScreen(tab, isTouch, [notation, buttons, selector]) {
  for (let index = 0; ; index++) {
    seed++;
    await tab.resume(notation);
    await tab.use(...buttons);
    const name = (await tab.texts(selector))[index];
    if (name === undefined) return assert.ok(index > 0);

    // These strides scatter the presses over the controls, and keep them off the very edge.
    const [across, down] = [0.618, 0.755].map(stride => 0.15 + 0.7 * ((seed * stride) % 1));
    const point = await tab.pointOn({ selector, index }, { across, down });
    await tab.run(remember, { selector, index });
    await tab.press(point, { isTouch });
    if (name === "Undo" || (await tab.run(isStillThere, point))) continue;

    // A hand isn't quite steady.
    const before = await tab.run(readPage);
    await tab.press({ x: point.x + 2, y: point.y - 1 }, { isTouch, after: 50 + (seed % 6) * 50 });
    assert.deepEqual([name, point, await tab.run(readPage)], [name, point, before]);
  }
}

await withTab(async tab => {
  await holdClock(tab);
  for (const [width, height, isTouch] of [[1000, 560, false], [360, 740, true]]) {
    await tab.resize(width, height);
    for (const screen of screens) await checkScreen(tab, isTouch, screen);
  }
});
