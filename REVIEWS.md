# Reviews

## 2027-01-08, of b69de29

I read the code, and drove the built page in Chromium with real keys and a pointer. I tried odd
scripts and revisions, duplicating, two tabs, full storage, a killed browser, a downloaded copy that
was whole or cut short, composed letters, and a phone's size. Some 2,000 random steps checked that
every word was lettered, that typing changed no other line, and that Redo reversed Undo. They found
bug 1, and broke no proved rule. A script of 300 pages took 8 s to letter and 5 s to preview.

### Bugs, worst first

**1. Ctrl+Z in a dialog drops the fixed cuts of the line that she last typed in.**

- Input: in the sample, type ` Sorry.` at the end of ODO's line in page 2, panel 3. Ask the writer
  for cuts, strike "strictly" and "speaking,", copy the note, and close it. Open "Take in a revised
  script…", paste anything, press Ctrl+Z twice, and cancel. Reload, ask for cuts again, and click
  "Writer agreed: make the cuts".
- Right: both lines are cut, as the note said. README.md has fixed cuts last until their line is
  typed in, and this one wasn't after they were fixed. Undo in a dialog should leave the comic alone.
- Seen: WREN's line is cut, ODO's still has "strictly speaking,", and the page says "The cuts are
  made". ODO's cuts went at the second Ctrl+Z, with no message and no "Not asked yet". After the
  reload, Undo can't bring them back.
- It also happens in the dialogs for the note, for pasting a script and for replacing the comic. Type
  ` Ever.` at the end of page 1, panel 4, ask for cuts, and strike "every", "single" and "night". One
  Ctrl+Z drops all three. If she hasn't typed in that line since the page was loaded, nothing is lost.

**2. A direction that only resembles a voice sets that voice.**

- Input: letter a script that has these lines.

      ODO (thoughtfully): I suppose so.
      ODO (without thinking): Yes!
      WREN (captivated): Look at it.
      WREN (cap in hand): Please, sir.
      ODO (no longer whispering): RUN!

- Right: all five are plain speech. README.md says that only a direction for a whisper, a thought or
  a caption sets the voice, and that others are dropped.
- Seen: the first two are thoughts, the next two are narration with no tail, and the last is a
  whisper. There's no warning, and the direction that would explain it is gone.
- A revision does the same, though its preview lists the new voice. Add "(thoughtfully)" to the cue of
  the sample's "Nineteen eighty-six", and it becomes a thought. "Answer before question" then turns
  into "Read out of order".

**3. A suggested cut ends a sentence at a title such as Col.**

- Input: letter a page of nine panels, whose first has `ANN: Tonight we take the sealed orders across
  the river to Col. Hale and his men before the guns open up at dawn.` Then ask for cuts.
- Right: no words are suggested, as happens with `Capt.` It's the speech's only sentence, and
  README.md says that whole sentences are cut and that none ends at a title.
- Seen: the note asks to cut “Tonight we take the sealed orders across the river to Col.” Making the
  cuts leaves "Hale and his men before the guns open up at dawn." `Gen.`, `Rev.`, `Det.` and `Sen.`
  get the same suggestion.

### For the owner to decide

These follow from README.md's rules or limits. I tried each, and each could hurt a user.

- **Rewording the first of two twins swaps their staging.** Duplicate page 1, panel 5, move a face in
  the copy, and take in a script that changes "then?" to "next?" in the first of the two. The panels
  change places, which the preview shows as a move. Likewise with `ODO: No.`, `WREN: Please?` and
  `ODO: No.`: make the first "Never.", and ODO's balloons swap, which adds two snags.
- **A panel that the writer moves to the next page loses its faces and staging.** The preview says so,
  but there's no way to keep them.
- **A renamed character's tails let go of their faces.** Revise WREN to ROBIN, and the faces are still
  WREN's. In the kitchen, ROBIN's tail then points at ODO, and its "Crossed tails" flag goes. The
  preview mentions neither.
- **A revision can move a split into the middle of a sentence.** Begin ODO's first line with "You
  wasted your time. Watch the third step.", and its first balloon ends at WATCH.
- **A killed browser loses work.** Killed 30 s after one edit and 20 s after the next, it lost both.
- **The note's page numbers may not be the writer's.** A script that starts at `PAGE 12` gets a note
  about "Page 1", and `PAGE 12 (CONT'D)` starts another page.
- **Cues are guessed.** `Dr. van Helsing: Only me.` is lettered as the end of the speech above it, name
  and all. `Setting: a jetty.` and `SFX: BOOM` get balloons. So does `(whispering)`, as part of the
  speech, if it's on a line of its own under its cue.
- **Some bleeps lose their stars.** `f*ck*ng` is lettered FCKNG, and `*uck this shi*` UCK THIS SHI.
- **Some lettering is wrong, and the page "reads cleanly".** Hebrew words run from left to right, and
  `‱‱‱‱‱‱` runs out of its oval and over the panel's border.
