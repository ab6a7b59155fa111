#!/usr/bin/env node
// Storage that's really full still takes a shorter text, which a page test's doesn't. So one match
// could be saved over another, with no room to keep that one elsewhere.
import assert from "node:assert/strict";
import { withTab } from "./support/chromium.mjs";
import { busyMatch, matchA, matchC } from "./support/notations.mjs";
import { repeatableRandom } from "./support/random.mjs";

const newMatch = ["New match", "Raise the curtain"];
const goBack = ["New match", "Back to the previous match"];

// Leaves room for so many characters.
function fillStorage(room = 0, key = "filler", mostAtOnce = 2 ** 13) {
  let filler = "";
  for (let size = mostAtOnce; size >= 1; size /= 2) {
    try {
      localStorage.setItem(key, filler + "x".repeat(size));
      filler += "x".repeat(size);
    } catch {
      // That much doesn't fit, and half as much may.
    }
  }

  localStorage.setItem(key, filler.slice(room));
}

// The ballast takes up most of the storage all along, which leaves little to fill each time.
const loadBallast = tab => tab.run(fillStorage, 5000, "ballast", 2 ** 23);
const openBesideBallast = (tab, texts) => tab.openWith(texts, ["ballast"]);

const freeStorage = () => localStorage.removeItem("filler");
const scores = async tab => (await tab.texts(".sheet dd")).join(" ");
const hasNotice = tab => tab.run(() => document.body.innerText.includes("couldn't be saved"));

// The moves of the current match, and of the previous one.
const savedMoves = () =>
  ["match", "previous"].map(key => JSON.parse(localStorage.getItem(key))?.notation);

// This is how a match was saved before there was Change places, and it's shorter than today's.
const oldText = notation => JSON.stringify({ notation, opening: "classic" });

async function checkNewMatch(tab) {
  await openBesideBallast(tab, { match: JSON.stringify({ opponent: null, notation: matchA }) });
  await tab.run(fillStorage);
  await tab.use(...newMatch);
  assert.equal(await scores(tab), "0 0 24 0 0 24");
  await tab.visit("/");
  assert.equal(await scores(tab), "0 9 19 0 5 19");
}

async function checkGoingBackFromUnsavedMove(tab, long, isFreed) {
  await openBesideBallast(tab, { match: oldText(long) });
  const longScores = await scores(tab);
  await tab.use("New match");
  await tab.run(() => document.querySelector("[value=classic]").click());
  await tab.use("Raise the curtain", "c1", "c2");
  await tab.run(fillStorage);
  await tab.use("d6", "d5", ...goBack);
  assert.equal(await scores(tab), longScores);
  if (isFreed) await tab.run(freeStorage);
  await tab.visit("/");
  assert.deepEqual(await tab.run(savedMoves), ["c1c2", long]);
}

async function checkGoingBackFromOldTexts(tab, isFull) {
  await openBesideBallast(tab, { match: oldText("c1c2"), previous: oldText(matchA) });
  if (isFull) await tab.run(fillStorage);
  await tab.use(...goBack);
  assert.deepEqual([await scores(tab), await hasNotice(tab)], ["0 9 19 0 5 19", isFull]);
  await tab.visit("/");
  assert.deepEqual(await tab.run(savedMoves), isFull ? ["c1c2", matchA] : [matchA, "c1c2"]);
}

const newText = notation => JSON.stringify({ notation, opening: "classic", kept_delays: [] });

// Each match here has its own first move, by which it's known, and Sun has the cue in it.
const short = "c1c2d6d5";
const firstMoves = notations => notations.filter(it => it).map(it => it.slice(0, 4));

// Whatever was saved, whatever has been done since the storage filled, and however little room is
// left, each match is still saved after going back. What showed is saved too once there's room.
async function checkGoingBack(tab, { match, previous, deeds, room }) {
  const about = JSON.stringify({ match, previous, deeds, room });
  await openBesideBallast(tab, { match, previous });
  await tab.run(fillStorage, room);
  await tab.use(...deeds);
  const before = firstMoves(await tab.run(savedMoves));
  await tab.use(...goBack);
  const after = firstMoves(await tab.run(savedMoves));
  assert.deepEqual([about, before.filter(it => !after.includes(it))], [about, []]);

  await tab.run(freeStorage);
  await tab.use("Undo");
  assert.deepEqual([about, await hasNotice(tab)], [about, false]);
  const readBoth = async () => {
    await tab.use("New match");
    return tab.texts(".line, .sheet dd, .previous small");
  };
  const shown = await readBoth();
  await tab.visit("/");
  assert.deepEqual([about, await readBoth()], [about, shown]);
}

function* drawCases(count) {
  const { pick } = repeatableRandom();
  const notations = [short, busyMatch, matchA];
  const move = ["d1", "e2"];
  for (let i = 0; i < count; i++) {
    const current = pick([short, matchA]);
    const previous = pick(notations.filter(it => it !== current));
    const isDamaged = i % 5 === 0;
    yield {
      match: isDamaged ? `"${"?".repeat(4 * i)}"` : pick([oldText, newText])(current),
      previous: pick([oldText, newText])(previous),
      deeds: isDamaged ? [] : pick([[], goBack, newMatch, [...newMatch, ...move], move, ["Undo"]]),
      room: pick([0, i % 10, i % 50, 6 * i]),
    };
  }
}

await withTab(async tab => {
  // A small window paints quickly.
  await tab.resize(200, 200);
  await loadBallast(tab);

  await checkNewMatch(tab);
  for (const isFreed of [false, true]) {
    for (const long of [matchA, matchC]) await checkGoingBackFromUnsavedMove(tab, long, isFreed);
  }

  for (const isFull of [false, true]) await checkGoingBackFromOldTexts(tab, isFull);

  // Here, the room that dropping the previous match frees would go to a record of the slots' own.
  const damaged = `"${"?".repeat(60)}"`;
  await checkGoingBack(tab, { match: damaged, previous: newText(short), deeds: [], room: 90 });
  for (const drawn of drawCases(50)) await checkGoingBack(tab, drawn);
});
