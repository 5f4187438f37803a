# Reviews

## 2027-01-08, of b69de29

I read the code, and drove the built page in Chromium with real keys and a pointer. I tried odd
scripts and revisions, duplicating, two tabs, full storage, a killed browser, a downloaded copy that
was whole or cut short, composed letters, and a phone's size. Some 2,000 random steps checked that
every word was lettered, that typing changed no other line, and that Redo reversed Undo. They found
bug 1, and broke no proved rule. A script of 300 pages took 8 s to letter and 5 s to preview.

### Bugs, worst first

**1. Ctrl+Z in a dialog drops the fixed cuts of the line that she last typed in.**

- Input: in the sample, type ` Sorry.` at the end of ODO's line in page 2, panel 3. Ask the writer
  for cuts, strike "strictly" and "speaking,", copy the note, and close it. Open "Take in a revised
  script…", paste anything, press Ctrl+Z twice, and cancel. Reload, ask for cuts again, and click
  "Writer agreed: make the cuts".
- Right: both lines are cut, as the note said. README.md has fixed cuts last until their line is
  typed in, and this one wasn't after they were fixed. Undo in a dialog should leave the comic alone.
- Seen: WREN's line is cut, ODO's still has "strictly speaking,", and the page says "The cuts are
  made". ODO's cuts went at the second Ctrl+Z, with no message and no "Not asked yet". After the
  reload, Undo can't bring them back.
- It also happens in the dialogs for the note, for pasting a script and for replacing the comic. Type
  ` Ever.` at the end of page 1, panel 4, ask for cuts, and strike "every", "single" and "night". One
  Ctrl+Z drops all three. If she hasn't typed in that line since the page was loaded, nothing is lost.

**2. A direction that only resembles a voice sets that voice.**

- Input: letter a script that has these lines.

      ODO (thoughtfully): I suppose so.
      ODO (without thinking): Yes!
      WREN (captivated): Look at it.
      WREN (cap in hand): Please, sir.
      ODO (no longer whispering): RUN!

- Right: all five are plain speech. README.md says that only a direction for a whisper, a thought or
  a caption sets the voice, and that others are dropped.
- Seen: the first two are thoughts, the next two are narration with no tail, and the last is a
  whisper. There's no warning, and the direction that would explain it is gone.
- A revision does the same, though its preview lists the new voice. Add "(thoughtfully)" to the cue of
  the sample's "Nineteen eighty-six", and it becomes a thought. "Answer before question" then turns
  into "Read out of order".

**3. A suggested cut ends a sentence at a title such as Col.**

- Input: letter a page of nine panels, whose first has `ANN: Tonight we take the sealed orders across
  the river to Col. Hale and his men before the guns open up at dawn.` Then ask for cuts.
- Right: no words are suggested, as happens with `Capt.` It's the speech's only sentence, and
  README.md says that whole sentences are cut and that none ends at a title.
- Seen: the note asks to cut “Tonight we take the sealed orders across the river to Col.” Making the
  cuts leaves "Hale and his men before the guns open up at dawn." `Gen.`, `Rev.`, `Det.` and `Sen.`
  get the same suggestion.

### For the owner to decide

These follow from README.md's rules or limits. I tried each, and each could hurt a user.

- **Rewording the first of two twins swaps their staging.** Duplicate page 1, panel 5, move a face in
  the copy, and take in a script that changes "then?" to "next?" in the first of the two. The panels
  change places, which the preview shows as a move. Likewise with `ODO: No.`, `WREN: Please?` and
  `ODO: No.`: make the first "Never.", and ODO's balloons swap, which adds two snags.
- **A panel that the writer moves to the next page loses its faces and staging.** The preview says so,
  but there's no way to keep them.
- **A renamed character's tails let go of their faces.** Revise WREN to ROBIN, and the faces are still
  WREN's. In the kitchen, ROBIN's tail then points at ODO, and its "Crossed tails" flag goes. The
  preview mentions neither.
- **A revision can move a split into the middle of a sentence.** Begin ODO's first line with "You
  wasted your time. Watch the third step.", and its first balloon ends at WATCH.
- **A killed browser loses work.** Killed 30 s after one edit and 20 s after the next, it lost both.
- **The note's page numbers may not be the writer's.** A script that starts at `PAGE 12` gets a note
  about "Page 1", and `PAGE 12 (CONT'D)` starts another page.
- **Cues are guessed.** `Dr. van Helsing: Only me.` is lettered as the end of the speech above it, name
  and all. `Setting: a jetty.` and `SFX: BOOM` get balloons. So does `(whispering)`, as part of the
  speech, if it's on a line of its own under its cue.
- **Some bleeps lose their stars.** `f*ck*ng` is lettered FCKNG, and `*uck this shi*` UCK THIS SHI.
- **Some lettering is wrong, and the page "reads cleanly".** Hebrew words run from left to right, and
  `‱‱‱‱‱‱` runs out of its oval and over the panel's border.

## 2027-01-08, a second look, of 8c7fc1b

I read the code, and drove the built page in Chromium where the review above hadn't: a second round
of cuts, the note's wording, files in other encodings, downloads, very large panels and speeches,
and the look of a printout. I found nothing wrong with touch drags, Undo in the middle of a drag or
after a deletion, very long names, a damaged save or blocked storage, nor in 120 random runs of odd
typing in a split speech. No proved rule broke. The code is as it was, so the three bugs above stand.

### Bugs, worst first

**4. Making the cuts in one panel forgets the words that she spared in another.**

- Input: in the sample, ask for cuts, and spare all twelve struck words in page 1, panel 4. Copy the
  note, click "Writer agreed: make the cuts", and ask for cuts again.
- Right: panel 4 still has none. README.md says that if she spares all of a panel's cuts, "none are
  suggested until she types in the line where she spared the last". She hasn't typed at all.
- Seen: "It is quite a lot of stairs, when you add them up." is struck again, and the panel says "Not
  asked yet". The next note asks the writer to cut it, and making those cuts removes it.
- A panel that had no cuts to offer also goes back to "Not asked yet", which README.md likewise rules
  out. To see that, make panel 4's line `Why?` sixty times, copy the note, and make the cuts.

**5. "Download a copy" saves nothing if the title is long, and the page doesn't say so.**

- Input: letter a script that opens with a paragraph of 257 characters to the letterer, before
  `PAGE 1`. That becomes the title. Choose "Start a blank comic", "Download a copy" and "Replace",
  and reload.
- Right: she has a file of the comic. The dialog says "To keep this one, download a copy first."
- Seen: Chromium cancels the download, so there's no file, and the comic is gone. File's own
  "Download a copy" fails too. A title of 230 letters works, and one of 245 doesn't, nor does one of
  100 Chinese characters. This was headless, on Linux. A window may show its own notice of the failure.

**6. Suggested cuts take words that only resemble fillers, which can reverse what's said.**

- Input: letter a page of nine panels. Give three of them one of these lines, and then `BO: Why would
  you tell me that now, after all these years?` Ask for cuts.

      ANN: That thing in the harbor isn't just a rock, and you knew it.
      ANN: Our king is just and merciful to all who kneel before him.
      ANN: I thank you very much for the tea and the use of your boat.

- Right: no word is suggested, as happens with `is not just a rock`. README.md says that fillers and
  whole sentences are taken, and these are neither.
- Seen: the note offers "That thing in the harbor isn't a rock", "Our king is and merciful" and "I
  thank you much". `isn't completely safe` becomes "isn't safe".

**7. A long script whose headings aren't recognized freezes the page for minutes.**

- Input: letter 100 pages of five panels, each with two lines of 13 words, headed `[PAGE 1]` and
  `[PANEL 1]`. The dialog finds 1 page, 1 panel and 1,000 lines, and offers "Letter it".
- Right: it's lettered in seconds, or refused. With plain headings, the same script takes 2 s.
- Seen: the page is frozen for 211 s. With 22 pages it's 11 s, and with 48 it's 48 s. After that one,
  a key takes 3 s and a reload 7 s.
- One huge speech is slow too. With 1,000 words pasted into a line, "Ask the writer for cuts" takes
  18 s, and with 3,000 it takes 165 s.

**8. A caption's direction is missed unless it comes first.** This is the reverse of bug 2.

- Input: letter `ODO (in caption): Hi.`, `ODO (V.O., caption): Hi.` and `ODO (off) (caption): Hi.`
- Right: all are narration, just as `ODO (off, whisper): Hi.` is a whisper. README.md says that a
  direction for a caption sets the voice.
- Seen: all are plain speech, with no warning, and the direction is gone. So are `ODO (narration):`,
  though that's the page's own name for the voice, and `CAPTION 2:`.

### For the owner to decide

I tried each of these. An owner could have wanted them, but each could hurt a user.

- **A revision counts changes that can't be seen.** Fix the sample's cuts, and take in page 2 with a
  no-break space before the space in "move. I am". The preview changes "move." to "move.", and the
  line is marked "Revised" and loses its fixed cuts, though README.md says that spacing makes no
  difference. `It’s` for `It's` is also a change, though the two are lettered alike.
- **"This page only" drops an opening description.** Paste `A storm is coming in.` and then a cue, with
  no heading. That first line is taken for the title, so it's neither previewed nor saved.
- **Of two scripts that are opened together, only the last is kept.** "Open a text file or a downloaded
  copy" lets her choose several, and says nothing of the one that it drops.
- **A text file that isn't UTF-8 is said not to be a plain text script.** That happens to UTF-16, and
  to Windows-1252 with a curly quote. The message doesn't say how to mend it.
- **The note misquotes bleeps.** The writer reads `f\*\*k` and `sh\*t` where the script has `f**k` and
  `sh*t`. Making the cuts puts those backslashes in the script, though it's still lettered rightly.
- **A suggested cut can leave half of a pair of quotation marks.** `“We left the harbor at dawn. Nobody
  on the island saw us go.”` keeps only the closing one, and `<…>` likewise. Bug 3 also happens with
  `No. 10 Downing Street`.
- **A script in capitals is offered no fillers,** so it's asked for whole sentences instead.
- **A printout's key has no dots** unless backgrounds are printed, so "Not as scripted" explains nothing.
