#!/usr/bin/env node
// A press inside a painted ring goes to that ring's square, with a mouse or a finger.
import assert from "node:assert/strict";
import { afterPainting } from "./support/canvas.mjs";
import { withTab } from "./support/chromium.mjs";
import { matchA } from "./support/notations.mjs";

// This runs in the page. It's a point of the window, so many pixels below a square's mark. `up` is
// in the picture's own units. It has its own copy of the numbers in site/src/paint/layout.stet,
// since the squares' buttons are what's being tested, and so can't say where a mark is painted.
function pointNear(name, { below = 0, up = 0 }) {
  const [frontEdge, frontCellWidth, foreshortening, horizonDistance] = [790, 146, 0.055, 2420];
  const [column, row] = ["abcdef".indexOf(name[0]), name[1] - 1];
  const scale = 1 / (1 + foreshortening * (row + 0.5));
  const x = 500 + (column - 2.5) * frontCellWidth * scale;
  const y = frontEdge - horizonDistance * (1 - scale) - up;
  const stage = document.querySelector(".stage canvas").getBoundingClientRect();
  const zoom = stage.width / 1000;
  return { x: stage.x + x * zoom, y: stage.y + y * zoom + below };
}

const prompterOf = async tab => (await tab.texts(".prompter p")).join(" ");

async function checkOpening(tab, isTouch, pixelsBelow) {
  const pressNear = async (name, offset) => {
    await tab.press(await tab.run(pointNear, name, offset), { isTouch });
    return prompterOf(tab);
  };

  await tab.resume("");
  for (const below of pixelsBelow) {
    for (const ring of ["c2", "b2"]) {
      await tab.use("c1");
      assert.match(await pressNear(ring, { below }), new RegExp(`Aurora twirls to ${ring}`));
      await tab.use("Undo");
    }
  }

  // These are Aurora's head, and Clara's tutu.
  assert.match(await pressNear("c1", { up: 100 }), /Where should Aurora go/);
  assert.match(await pressNear("b1", { up: 49 }), /Where should Clara go/);
}

// The first click puts c2's ring under the pointer, and the second isn't meant for that.
async function checkDoubleClickOnHead(tab) {
  await tab.resume("");
  const point = await tab.run(pointNear, "c2", { below: 9 });
  await tab.press(point);
  await tab.press(point, { after: 150 });
  assert.match(await prompterOf(tab), /Where should Aurora go/);
  await tab.press(point, { after: 400 });
  assert.match(await prompterOf(tab), /Aurora twirls to c2/);
}

async function checkPreview(tab) {
  await tab.resume("");
  await tab.use("c1");
  const point = await tab.run(pointNear, "c2", { below: 9 });
  await tab.send("Input.dispatchMouseEvent", { type: "mouseMoved", ...point });
  assert.equal(await prompterOf(tab), "Where should Aurora go? Aurora to c2.");
}

// This runs in the page, before the page does. It notes each frame's rings, which are the only
// ovals that are stroked.
function watchRings(afterPainting) {
  let oval;
  afterPainting("setTransform", () => (window.rings = []));
  afterPainting("beginPath", () => (oval = null));
  afterPainting("ellipse", (_, x, y, across, down) => (oval = { x, y, across, down }));
  afterPainting("stroke", it => oval && rings.push({ ...oval, rim: it.lineWidth / 2 }));
}

// This runs in the page. It chooses each dancer in turn, and tries every pixel in and around each
// of her rings. One in a ring has to go to its square, and one clear of it where it did.
async function findStrayPixels() {
  const squareAt = (x, y) => document.elementFromPoint(x, y).closest("[data-mark]")?.dataset.mark;
  const click = async button => {
    button.click();
    for (const _ of [1, 2]) await new Promise(requestAnimationFrame);
  };

  const stage = document.querySelector(".stage canvas").getBoundingClientRect();
  const zoom = stage.width / 1000;
  const [strays, outside] = [[], []];
  let inside = 0;
  for (const dancer of document.querySelectorAll(".own")) {
    await click(dancer);
    for (const ring of rings) {
      const [left, top] = [stage.x + ring.x * zoom, stage.y + ring.y * zoom];
      const [across, down] = [ring.across, ring.down].map(it => (it + ring.rim) * zoom);
      const square = squareAt(left, top - down - 2);
      for (let x = Math.floor(left - across - 3); x < left + across + 3; x++) {
        for (let y = Math.floor(top - down - 3); y < top + down + 3; y++) {
          const isWithin = margin =>
            Math.hypot((x - left) / (across + margin), (y - top) / (down + margin)) <= 1;
          if (isWithin(0)) inside++;
          if (isWithin(0) && squareAt(x, y) !== square) strays.push(`${x},${y} misses ${square}`);
          if (!isWithin(2.5)) outside.push([x, y, squareAt(x, y)]);
        }
      }
    }

    await click(dancer);
  }

  const changed = outside.filter(([x, y, square]) => squareAt(x, y) !== square);
  return { hasRings: inside > 0, strays: strays.slice(0, 3), changed: changed.slice(0, 3) };
}

async function checkEveryPixel(tab, width) {
  await tab.resize(width, 800);

  // The opening has heads in front of row 2, and the others have both troupes' all over the floor.
  for (const notation of ["", matchA, "d1d3c6c4b1a2e6f5d3e4"]) {
    await tab.resume(notation);
    assert.deepEqual(
      { width, notation, ...(await tab.run(findStrayPixels)) },
      { width, notation, hasRings: true, strays: [], changed: [] },
    );
  }
}

await withTab(async tab => {
  await tab.runInEveryPage(watchRings, afterPainting);
  for (const width of [320, 360, 1366]) await checkEveryPixel(tab, width);

  await tab.resize(360, 740);
  await checkOpening(tab, true, [3, 5]);
  await tab.resize(1366, 768);
  await checkOpening(tab, false, [6]);
  await checkPreview(tab);
  await checkDoubleClickOnHead(tab);
});
