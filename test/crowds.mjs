#!/usr/bin/env node
// The built page's stage agrees with its cue sheets, and can be read, all through crowded matches.
import { withTab } from "./support/chromium.mjs";
import { openEyes } from "./support/eyes.mjs";
import { checkMatchAround } from "./support/stage.mjs";

await withTab(async tab => {
  await openEyes(tab);
  await tab.resize(1040, 660, 2);
  for (const center of ["c3", "a6", "f1"]) await checkMatchAround(tab, center);
});
