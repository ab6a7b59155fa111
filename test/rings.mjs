#!/usr/bin/env node
// A press inside a painted ring goes to that ring's square, with a mouse or a finger.
import assert from "node:assert/strict";
import { withTab } from "./support/chromium.mjs";

// This runs in the page. It's a point of the window, so many pixels below a square's mark. `up` is
// in the picture's own units.
function pointNear(name, { below = 0, up = 0 }) {
  const stage = document.querySelector(".stage canvas").getBoundingClientRect();
  const scale = 1 / (1 + 0.055 * (name[1] - 0.5));
  const [x, y] = [500 + (name.charCodeAt(0) - 99.5) * 146 * scale, 790 - 2420 * (1 - scale) - up];
  const zoom = stage.width / 1000;
  return { x: stage.x + x * zoom, y: stage.y + y * zoom + below };
}

const prompterOf = async tab => (await tab.texts(".prompter p")).join(" ");

async function checkOpening(tab, isTouch, pixelsBelow) {
  const pressNear = async (name, offset) => {
    await tab.press(await tab.run(pointNear, name, offset), { isTouch });
    return prompterOf(tab);
  };

  await tab.resume("");
  for (const below of pixelsBelow) {
    for (const ring of ["c2", "b2"]) {
      await tab.use("c1");
      assert.match(await pressNear(ring, { below }), new RegExp(`Aurora twirls to ${ring}`));
      await tab.use("Undo");
    }
  }

  // These are Aurora's head, and Clara's tutu.
  assert.match(await pressNear("c1", { up: 100 }), /Where should Aurora go/);
  assert.match(await pressNear("b1", { up: 49 }), /Where should Clara go/);
}

async function checkPreview(tab) {
  await tab.resume("");
  await tab.use("c1");
  const point = await tab.run(pointNear, "c2", { below: 9 });
  await tab.send("Input.dispatchMouseEvent", { type: "mouseMoved", ...point });
  assert.equal(await prompterOf(tab), "Where should Aurora go? Aurora to c2.");
}

await withTab(async tab => {
  await tab.resize(360, 740);
  await checkOpening(tab, true, [3, 5]);
  await tab.resize(1366, 768);
  await checkOpening(tab, false, [6]);
  await checkPreview(tab);
});
