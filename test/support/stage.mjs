// Compares what's painted on the stage with what should be, in one position or all through a match.
import assert from "node:assert/strict";
import { readSheets, readStage } from "./eyes.mjs";
import { repeatableRandom } from "./random.mjs";

// On a phone, a tag has just the initial of its name.
export async function expectStage(tab, { tags, ...rest }, about) {
  const isPhone = await tab.run(() => innerWidth < 480);
  const expected = { tags: isPhone ? tags.map(it => it.replace(/[a-z]+ /, " ")) : tags, ...rest };
  assert.deepEqual({ about, ...(await readStage(tab)) }, { about, ...expected });
}

// This runs in the page. It's what the stage should show, going by the cue sheets and the prompter.
function stageFromSheets() {
  const [tags, initials, warnings, arrows] = [[], [], [], []];
  const [, endangered = ""] = (window.unaimedDetail ?? "").split("Look after");
  for (const line of document.querySelectorAll(".line:not(.gone)")) {
    const [name, delay] = line.querySelector("h3").textContent.split(" ");
    const shadow = line.querySelector(".shadow b").textContent;
    let square = shadow;
    line.querySelectorAll(".step").forEach((step, i) => {
      if (!step.matches(".moving")) return;
      const to = step.textContent.slice(-2);
      arrows.push(`${square} to ${to} in ${i + 1}`);
      square = to;
    });

    tags.push(`${square} ${name} ${delay}`);
    if (square !== shadow) initials.push(`${shadow} ${name[0]}`);
    if (endangered.includes(name)) warnings.push(square);
  }

  // The saved match is there to name the position, if this fails.
  const saved = localStorage.getItem("match");
  for (const list of [tags, initials, warnings, arrows]) list.sort();
  return { saved, tags, initials, warnings, arrows, hidden: [] };
}

// This runs in the page. It makes the move that's aimed at, and then aims at the nearest to
// `center` of a few random ones. It returns false once the match is over.
async function playOn(center, repeatableRandom) {
  const squares = kind => [...document.querySelectorAll(kind)];
  const { pick } = (window.random ??= repeatableRandom());
  const farness = ({ dataset: { mark } }) =>
    Math.hypot(mark.charCodeAt(0) - center.charCodeAt(0), mark[1] - center[1]);
  const click = async button => {
    button.click();
    await new Promise(requestAnimationFrame);
  };

  const aimed = document.activeElement;
  aimed.blur();
  if (aimed.matches(".target")) await click(aimed);
  if (squares(".own").length === 0) return false;

  // Choosing a dancer also brings the last move to its end.
  while (squares(".target").length === 0) await click(pick(squares(".own")));

  // The prompter says who's in danger only until a move is aimed at.
  window.unaimedDetail = document.querySelector(".detail").textContent;
  [1, 2, 3].map(_ => pick(squares(".target"))).sort((a, b) => farness(a) - farness(b))[0].focus();
  return true;
}

async function checkAgainstSheets(tab) {
  const { saved, ...expected } = await tab.run(stageFromSheets);
  await expectStage(tab, expected, saved);
}

// Both troupes wander toward one square, so that they crowd round it. The stage is read at each
// turn with a move aimed at, and at the end, under the petals.
export async function checkMatchAround(tab, center, casting = "") {
  await tab.resume(casting);
  while (await tab.run(playOn, center, repeatableRandom)) await checkAgainstSheets(tab);

  await tab.visit("/");
  await checkAgainstSheets(tab);
  assert.deepEqual((await readSheets(tab)).faint, []);
}

// A ballet has no tags or warnings. A dancer who has been caught has nothing pending, though her
// shadow keeps her initial while they leave.
export async function checkStoppedBallet(tab) {
  const [about] = await tab.texts(".detail");
  const gone = (await tab.texts(".gone h3")).map(name => name[0]);
  const sheets = await tab.run(stageFromSheets);
  const { initials, arrows, hidden } = await readStage(tab);
  assert.deepEqual(
    { about, initials: initials.filter(it => !gone.includes(it.at(-1))), arrows, hidden },
    { about, initials: sheets.initials, arrows: sheets.arrows, hidden: [] },
  );
}
