#!/usr/bin/env node
// A notice can be read whole and closed, and a link that couldn't be copied can be selected.
import assert from "node:assert/strict";
import { withTab } from "./support/chromium.mjs";
import { castingC, matchC } from "./support/notations.mjs";

const longestMatch = castingC + "a1a2b6b5a2a1b5b6".repeat(12);

// This runs in the page. It finds those words, and the button that goes with them. It gives the
// characters that are out of sight, and a point on each of the two if there's nothing in the way.
async function lookFor(words) {
  const find = () => {
    const texts = document.createTreeWalker(document.body, NodeFilter.SHOW_TEXT);
    while (texts.nextNode()) {
      const node = texts.currentNode;
      if (node.data.includes(words) && !node.parentElement.closest(".sr-only")) return node;
    }
  };

  while (!find()) await new Promise(requestAnimationFrame);
  await Promise.allSettled(document.getAnimations().map(it => it.finished));

  const node = find();
  const visibleMiddle = (element, { left, top, right, bottom }) => {
    const point = { x: (left + right) / 2, y: (top + bottom) / 2 };
    const isInWindow = left >= 0 && top >= 0 && right <= innerWidth && bottom <= innerHeight;
    return isInWindow && element.contains(document.elementFromPoint(point.x, point.y)) && point;
  };

  const points = [...node.data].map((character, i) => {
    const range = new Range();
    range.setStart(node, i);
    range.setEnd(node, i + 1);
    if (character === " ") return true;
    return visibleMiddle(node.parentElement, range.getBoundingClientRect());
  });

  const button = node.parentElement.closest(":has(button)").querySelector("button");
  return {
    unseen: [...node.data].filter((_, i) => !points[i]).join(""),
    onWords: points[node.data.indexOf(words)],
    onButton: visibleMiddle(button, button.getBoundingClientRect()),
  };
}

// `meanwhile` is given a point on the words.
async function checkNotice(tab, words, meanwhile = async () => {}) {
  const { unseen, onWords, onButton } = await tab.run(lookFor, words);
  const size = await tab.run(() => [innerWidth, innerHeight]);
  assert.deepEqual([words, size, unseen, !!onButton], [words, size, "", true]);
  await meanwhile(onWords);
  await tab.press(onButton);
  await tab.run(async words => {
    while (document.body.innerText.includes(words)) await new Promise(requestAnimationFrame);
  }, words);
}

async function checkLink(tab, notation) {
  const link = `${tab.origin}/?ballet=${notation}`;
  await tab.resume(notation);
  await tab.use("Watch the ballet", "Pause", "Copy link");
  await checkNotice(tab, link, async point => {
    await tab.run(() => getSelection().removeAllRanges());
    for (const clickCount of [1, 2, 3]) {
      await tab.press(point, { clickCount, after: clickCount === 1 ? 1000 : 150 });
      assert.equal(await tab.run(() => getSelection().toString().trim()), link);
    }
  });
}

// The first Escape closes just the link's dialog, and the second leaves the ballet.
async function checkEscape(tab) {
  const countDialogs = async () => (await tab.texts("dialog")).length;
  const readPage = async () => [...(await tab.texts(".detail")), await countDialogs()];
  await tab.resume(matchC);
  const inGame = await readPage();
  await tab.use("Watch the ballet");
  await tab.seek(2);
  await tab.use("Copy link");
  await tab.run(lookFor, "This browser wouldn't copy the link");
  assert.deepEqual(await readPage(), ["Turn 3 of 7", 1]);
  await tab.pressEscape();
  assert.deepEqual(await readPage(), ["Turn 3 of 7", 0]);
  await tab.pressEscape();
  assert.deepEqual(await readPage(), inGame);
}

async function checkOtherNotices(tab) {
  await tab.visit("/?ballet=c1");
  await checkNotice(tab, "This link's ballet can't be read");
  await tab.resume("3a12e53d11f61c13c51f12e6f1d3e6c4d3b5e5e4b5d5f6e5d5f5");
  await tab.use("Change places");
  await checkNotice(tab, "Sun can't enter on row 2");
}

await withTab(async tab => {
  const permission = { name: "clipboard-write" };
  await tab.send("Browser.setPermission", { permission, setting: "denied" });
  for (const size of [[1366, 768], [360, 640]]) {
    await tab.resize(...size);
    for (const notation of [matchC, longestMatch]) await checkLink(tab, notation);
    await checkEscape(tab);
  }

  // The notices that stay longest are tried in odd windows too, with links of many lengths.
  for (const [i, size] of [[280, 480], [568, 320], [320, 480], [700, 900]].entries()) {
    await tab.resize(...size);
    await checkOtherNotices(tab);
    for (const turns of [48 - 7 * i, 1 + 5 * i]) {
      await checkLink(tab, longestMatch.slice(0, castingC.length + 4 * turns));
    }
  }
});
