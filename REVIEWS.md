# Reviews

## 2027-01-08, after "Change places"

One bug, which needs the browser's storage to be full.

### Bug: with full storage, "Back to the previous match" erases the match that it brings back

**Input.**

1. Between friends, play the classic `b1d3c6c4e1c3b6b5c1d2e6e5d2f4e5c5f4e3c5a5`.
2. Start a new match and play c1 to c2. New match now offers "Two friends, with 10 turns played."
3. Fill the site's local storage, as `fillStorage` in test/full_storage.mjs does.
4. Play d6 to d5. The page says "Your changes couldn't be saved on this device."
5. Press New match, and "Back to the previous match". The ten-turn match shows.
6. Reload.

**The right answer.** The ten-turn match is still there, as the current match or the previous one. It
was safely saved before the storage filled. README.md says that going back "swaps the two matches",
and that the previous match "survives a reload". Losing the unsaved d6 to d5 would be fair.

**What the page did.** The ten-turn match is gone for good. The current match is `c1c2`, and the
previous one is `c1c2d6d5`, so both are the short match. Freeing the room before step 6 doesn't help.
A finished cast match is lost in the same way.

It also happens without step 4, and so with no notice beforehand, if both matches were saved before
"Change places" came, as `{"notation":"…","opening":"classic"}`. Both are then `c1c2`.

### For the owner to decide

README.md gives the rule behind each of these, so they aren't counted as bugs. Each was seen.

- **Should an unplayed return match push out the finished one?** Finish match C, press Change places,
  and then start a new match before any cue. Match C and its ballet are gone, and the previous match
  has "0 turns played". After "Dance again", match C would have stayed.
- **Should Undo keep the opponent's carried square?** Lose match C to the Prima, change places, press
  Undo, and put Giselle back on b1. Nikiya entered at random on b5, in place of her carried a6.
- **Should another tab wipe out a match that's waiting for room?** With full storage, start a new match
  and play in it. A second tab still shows the old match, and one Undo there replaces the new match in
  the first tab, without a word.
- **Should the page say when a saved match can't be read?** It shows a new classic match with no
  notice. Only a save that was edited by hand was seen to do this.

### What else was tried, with nothing found

All of this was on the built page in Chromium, apart from the last line.

- 60 random cast matches and their return matches, about 5,300 turns with Undo among them, against a
  separately written model. It checked the delays and squares on offer, the moves, queues, score,
  "Look after" warnings and result, and the return casting, with 117 dancers who came from row 5.
- Three 48-turn ballets to their curtain calls, all eight rehearsals by their hints, and the Prima's
  answers, which took under two seconds.
- Double clicks on the buttons that replace a match, keys under each dialog, damaged links and saves,
  and the browser's Back button to a page that had an older match.
- Two windows in view at once. Both may answer for the opponent, so her entrance can change just after
  it shows, but they always ended up agreeing.
- Change places with full storage, which kept the finished match.
- New match's buttons, which were in view at nine sizes from 320 by 480 and 568 by 320 up. At 740 by
  280, "Back to the previous match" starts out of view. The stage's words, at twelve sizes.
- The labels' layout in 300 cast matches crowded into a corner or an edge, in the two larger letterings.

Not tried: other browsers, touch, how it sounds, and the opponent's play when a troupe can't move.

## 2027-01-08, a second look

This went where the review above didn't: touch, sound, a refused clipboard, a failing network and the
opponent's play. It found two small bugs, and neither loses a match. The code hasn't changed, so the
bug above is still open. Match C is `3a12b63d11f61c13c61f12e6f1d3e6c4d3b5c6c5b5d5f6e5d5f5`.

### Bug: when copying is refused, the link runs off the window, and so does its notice's close button

**Input.** Deny the site the clipboard, as by Chromium's `clipboard-write` permission. Watch match C's
ballet at 1366 by 768, or at 360 by 640, and press Copy link.

**The right answer.** The whole link shows, since the notice is there so that it can be copied by hand,
and the notice can be closed.

**What the page did.** It says "This browser wouldn't copy the link. It is …", and the link runs out of
the notice and off the window's right edge, with no way to scroll to it. At 1366 wide it's cut off in
the third of the seven moves. The close button is at x = 1490 in that window, and at 524 in the one of
360. A 48-turn match puts it at 2595 and 1702. The notice never goes by itself, and Escape doesn't
close it. On the phone it lies over Play, Copy link and "Back to the game", and then over Undo and Hint,
until they're scrolled from under it. A triple click does select the whole link, along with the
sentence. A one-move link fits.

### Bug: notes from before the first click all sound at once, at the next move

**Input.** With sound on, open the page afresh on a saved match in which the opponent is to move, as
after closing the tab while she was thinking. This was `b1d3c6c4e1c3b6b5c1d2e6e5d2f4e5c5f4e3`, as Sun
against the Soloist, with Chromium set to allow no sound before a click. Touch nothing while she
answers with a catch. Then play d1 to d2.

**The right answer.** Her move is silent, since the browser allows no sound yet, and d1 to d2 has just
its own notes. A note belongs to the step that's being danced.

**What the page did.** Her move was silent, but its ten notes were held back. All ten began at the same
instant as Giselle's note, in one chord. The output peaked at 0.55, where Giselle's note alone gives 0.16.

### For the owner to decide

Each of these was seen.

- **Should the opponent stop waiting for a download that has stalled?** The page fetches her worker's
  script only when she first thinks. With that request left unanswered, even the Understudy was still
  "thinking…" after two minutes, and Undo and moving again didn't help. Once the request failed, she
  answered without it.
- **Should a ring win over the head of the dancer in front of it?** At 360 wide, choose Aurora in the
  classic opening, and tap 3 pixels below the middle of c2's ring. She's let go, and doesn't move. The
  head's claim is deliberate, but it takes about a fifth of such a ring, which is only about
  20 by 13 pixels on a phone.
- **Should a star be kept clear, as the words are?** About one in twenty was more than half hidden, by a
  head, a shadow, a ribbon or an "in N". At 360 wide, after `c1c3d6c5c3a3c6c4d1d3c4c3a3b4c5e3d3d5e6d6`,
  choose Aurora, and only a sliver of d2's star shows. None was wholly hidden.
- **Should a ballet that's paused during a catch show a step that has been taken?** Pause match C's
  while Nikiya leaves, in turn 3. Giselle's shadow is drawn on d3, but her sheet says f1, and an arrow
  from f1 to d3 says "in 1".
- **Should a hint outlive its match?** Ask for one at the classic opening, start a new match, and choose
  the same dancer. The page says "Try Aurora to c3." unasked.
- **Should the rules still say "or when a troupe can't move"?** By a count, that can't happen in a match.
  Any two to four dancers have at least nine squares to land on, by trying every placing. Their rivals
  can bar at most eight: four by standing there, and four by the ribbons that three cues can make. So
  the gap that README.md names in the opponent's search hurts nobody.

### What else was tried, with nothing found

All of this was on the built page in Chromium.

- 219 answers by the four levels, in random classic and cast positions, many of them near the last turn.
  The 191 that looked up to four turns ahead were each as good as the best by a separately written search.
- About 3,500 random clicks, taps and keys through matches, castings, rehearsals, ballets and dialogs,
  with no error, no answer that failed to come, and no saved move against the rules.
- A tap on the middle of every square, with three sizes of finger. Every star and ring in 644 positions.
- Double clicks and taps on buttons that give way to others, such as "Back to the game", which has
  "Change places" under it. The second press never set off the new button.
- Shortcuts with the focus on the slider or the switch, or lost, and with Caps Lock on.
- A worker's script that's missing or cut off, storage that's blocked altogether, a tab that was frozen
  while another played, a link with other parameters, and Copy link over plain HTTP.

Not tried: other browsers, a real phone, a screen reader, and listening to the music.
