# Reviews

## 2027-01-08, after "Change places"

One bug, which needs the browser's storage to be full.

### Bug: with full storage, "Back to the previous match" erases the match that it brings back

**Input.**

1. Between friends, play the classic `b1d3c6c4e1c3b6b5c1d2e6e5d2f4e5c5f4e3c5a5`.
2. Start a new match and play c1 to c2. New match now offers "Two friends, with 10 turns played."
3. Fill the site's local storage, as `fillStorage` in test/full_storage.mjs does.
4. Play d6 to d5. The page says "Your changes couldn't be saved on this device."
5. Press New match, and "Back to the previous match". The ten-turn match shows.
6. Reload.

**The right answer.** The ten-turn match is still there, as the current match or the previous one. It
was safely saved before the storage filled. README.md says that going back "swaps the two matches",
and that the previous match "survives a reload". Losing the unsaved d6 to d5 would be fair.

**What the page did.** The ten-turn match is gone for good. The current match is `c1c2`, and the
previous one is `c1c2d6d5`, so both are the short match. Freeing the room before step 6 doesn't help.
A finished cast match is lost in the same way.

It also happens without step 4, and so with no notice beforehand, if both matches were saved before
"Change places" came, as `{"notation":"…","opening":"classic"}`. Both are then `c1c2`.

### For the owner to decide

README.md gives the rule behind each of these, so they aren't counted as bugs. Each was seen.

- **Should an unplayed return match push out the finished one?** Finish match C, press Change places,
  and then start a new match before any cue. Match C and its ballet are gone, and the previous match
  has "0 turns played". After "Dance again", match C would have stayed.
- **Should Undo keep the opponent's carried square?** Lose match C to the Prima, change places, press
  Undo, and put Giselle back on b1. Nikiya entered at random on b5, in place of her carried a6.
- **Should another tab wipe out a match that's waiting for room?** With full storage, start a new match
  and play in it. A second tab still shows the old match, and one Undo there replaces the new match in
  the first tab, without a word.
- **Should the page say when a saved match can't be read?** It shows a new classic match with no
  notice. Only a save that was edited by hand was seen to do this.

### What else was tried, with nothing found

All of this was on the built page in Chromium, apart from the last line.

- 60 random cast matches and their return matches, about 5,300 turns with Undo among them, against a
  separately written model. It checked the delays and squares on offer, the moves, queues, score,
  "Look after" warnings and result, and the return casting, with 117 dancers who came from row 5.
- Three 48-turn ballets to their curtain calls, all eight rehearsals by their hints, and the Prima's
  answers, which took under two seconds.
- Double clicks on the buttons that replace a match, keys under each dialog, damaged links and saves,
  and the browser's Back button to a page that had an older match.
- Two windows in view at once. Both may answer for the opponent, so her entrance can change just after
  it shows, but they always ended up agreeing.
- Change places with full storage, which kept the finished match.
- New match's buttons, which were in view at nine sizes from 320 by 480 and 568 by 320 up. At 740 by
  280, "Back to the previous match" starts out of view. The stage's words, at twelve sizes.
- The labels' layout in 300 cast matches crowded into a corner or an edge, in the two larger letterings.

Not tried: other browsers, touch, how it sounds, and the opponent's play when a troupe can't move.
