# Comic Balloon Script Editor

This is a web page for lettering comics. You edit the dialogue by page, panel and speaker, while a
live proof shapes the balloons and traces the order in which they'll be read. It flags each *snag*
that would trip a reader up. When a panel has too many words, it drafts a note that asks the writer
for cuts. There's no server, and your comic is saved in the browser as you work.

## Letter your first page

You need Stet, and Node 22.15 or later. Run this here, and open the address that it prints.

    stet run --watch

The page opens with a sample story that has six snags to mend. The script is on the left, the proof
is in the middle, and the sidebar on the right has bars that show how crowded each panel is.

**1. Paste a script.** Open the File menu, choose "Paste a script or open a file…", and paste this
one, in which stars mark the emphasis. Then click "Letter it". If you've changed the sample, click
"Replace".

```
Low Tide
PAGE 1
PANEL 1. A jetty at dusk.
WREN: Is this *Gannet Rock*?
PANEL 2. Odo points at the water.
ODO: The tide goes out at six. It is a long walk to the lighthouse, and the rocks are
really very slippery. I fell twice this week. Follow me, and step exactly where I step.
PANEL 3. They set off.
WREN (whispering): Lovely.
PANEL 4. A splash.
```

The proof shows three numbered balloons. Its headline says "Page 1 has 1 snag for a reader", because
panel 2 is crowded.

**2. Mark a face.** Say that the artist has drawn Wren at the top left of panel 1. Click "Mark
faces", click just to the right of her balloon, and press Escape. Her tail now points at that face,
but her balloon overlaps it, so there's a second snag, "Covered face".

**3. Mend the snag.** Drag her balloon to the middle of the panel, and that snag goes.

**4. Ask for cuts.** Click "Ask the writer for cuts", under the bars. Two of Odo's words are struck
out as a suggestion, and you could click any word to strike it or to spare it. Click "Copy note",
and this is ready to send:

```
Lettering note for “Low Tide”

1 panel has more dialogue than the art has room for. I’d like to keep the balloons to 35% of a panel without shrinking the type. Would these cuts work for you?

Page 1, panel 2 (34 words, 38% of the panel)
- ODO: cut “really very”
  It would read: “The tide goes out at six. It is a long walk to the lighthouse, and the rocks are slippery. I fell twice this week. Follow me, and step exactly where I step.”
That saves 2 words and brings it to 35%.
```

**5. Make the cuts.** When the answer comes, click "Writer agreed: make the cuts" in the same
dialog. The headline now says "Page 1 reads cleanly".

From here, you can type in the script, or select a balloon and use the sidebar to choose its line
breaks or to split it. File also takes in the writer's next draft, prints a proof, and downloads a
copy of the comic. Ctrl+Z undoes any change.

## The rules that always hold

*Proved* means that Stet's prover has shown it of the code in site/src/rules, for every call that
returns. The two proofs "of the page" also rest on Stet's experimental model of pages. Whatever
isn't called proved is only tested, and that includes these parts of several rules:

- What the page draws, and which edit each control makes, is only tested.
- It's only tested that a split stays between the same words through typing, cuts and revisions.
  That also decides whether a linked balloon is left empty, and goes.
- It's only tested that a balloon finds a good place, and stops looking once it has been typed.
- Edits find things by their ids. A new id is proved to be unused, and it's checked on every change
  that no two things share one.

A balloon's or a face's *spot* is saved as a share of its panel, and "doesn't move" means that the
spot stays the same. So both follow their panel into another layout, and a tail that you haven't
aimed follows its speaker's face.

**Every scripted word appears exactly once, in order, with its emphasis.**

- It's proved that each panel's balloons hold exactly the words of its speeches, however they're
  split and broken into lines. Reading a speech loses nothing but stars, backslashes and spaces.
- In a *tidy* line, it's proved that the words are what's between the spaces, and that the bold
  letters are just those between a pair of stars. A line is tidy if all of these hold:
  - Each phrase opens with one or two stars and closes with as many, and they touch its words.
  - A phrase that starts or ends inside a word is all within that word.
  - Any other star or backslash has a backslash before it.
- Which stars pair up in any other line is only tested. So are turning letters into capitals, and
  joining accents to their letters.

**A balloon is widest in the middle.** It's proved that no line measures wider than the middle one,
or than the wider of the middle two. One long line would pass that, so finding a shapely stack is
only tested.

**Type never shrinks, and overflow is flagged.** The code has one size of type.

- It's proved that every line, as it's measured, lies inside its oval with at least 7 units of air
  on each side, where a capital is 20 high. Its words run from left to right without touching, and
  every oval that crosses its panel's border gets a flag.
- It's only tested that what's drawn keeps to the measure, that an oval isn't needlessly large, and
  that the view widens to show one that runs off the paper.

**Editing one speech leaves the other balloons where they were.**

- It's proved that none of these edits changes another speech, a face, a layout, a description or
  the title, and that each does this to its own speech:

  | The edit | Its own speech |
  |-|-|
  | Typing | has the new text. Its balloons keep their spots and their order, though some may go. One that went in the same run of typing may come back, but not when the text gets shorter |
  | A new speaker or voice, or "Aim tail at speaker" | changes in that alone |
  | Choosing line breaks | saves those breaks, and no balloon moves |
  | Splitting or joining | gains or loses the next balloon, and no other moves |
  | Finding room | changes in nothing but that balloon's spot |
  | Adding or deleting a line | is at the turn that was asked for, or is gone from its panel |
  | Moving a line | is at the new turn with the same text, and is unchanged if that's in the same panel |

- It's proved that each balloon is centered on its own spot, and that a drag changes no other speech
  on the page. In its panel, a balloon or a tail goes where it's dragged, and nothing else moves.
- It's only tested that a word which has only lost letters stays in its balloon, along with any that
  are then typed against it. So are the results of dragging, renaming and resizing a face.

**Undo restores words and positions together.** Each step is a copy of the whole comic.

- It's proved that, whatever came before, Undo brings back exactly the comic from before a change or
  a burst of them, and Redo the one from after it. Two changes are undone in turn, and Redo reverses
  any Undo.
- It's proved of the page that the comic is only saved by an Undo, a Redo, or a change that Undo has
  been told about.
- It's only tested that Undo is given the right comic to keep, and goes back further than two steps.

**Undo and Redo never change the comic behind an open dialog.** By key or from the browser's menu,
they change only that dialog's own text box. This is only tested, in Chromium, for each kind of
field and each dialog.

**The thread follows one rule.** Panels are read in tiers, from the left. Within a panel, one
balloon is *above* another if the other starts below its middle, and the reader takes the leftmost
balloon that has nothing unread above it. A tie goes to the one that's earlier in the script.

- It's proved that a panel's order is exactly that, and has each balloon once. It never goes back to
  one that's above, or to one that starts further left and no lower. In a panel with two level
  balloons, the left one is read first, even if it starts lower.
- The order of the panels is only tested.

**Early answers, crossed tails and covered faces are flagged.**

- It's proved that a balloon is flagged as an answer before its question if the thread comes to it
  first, and only then. [Snags](#snags) says what counts as a question and an answer.
- It's proved that a panel has as many flags for crossed tails as it has pairs that cross, and as
  many for covered faces as it has faces that a balloon is found to touch. A tail counts as the
  straight line from its root to its tip.
- It's only tested that these checks are given every face and tail, in the right place, and each
  balloon's speaker and voice. So are finding that a balloon touches a face, each flag's label, the
  other flags and the crowding figures.

**Making the cuts never takes a word that you haven't copied in a note, or fixed in its panel.**
[Cuts](#cuts) says how they're fixed.

- It's proved that a panel that's cut loses just the words that were saved as struck, and that no
  balloon or face moves. A speech with none struck keeps its text and all its balloons. Other panels
  are unchanged, and so is one with no word struck, which still counts as asked if it did.
- It's proved that the words which are left keep their letters and their emphasis, provided that any
  accents are joined to their letters (Unicode's NFC).
- It's proved of the page that "Copy note" copies nothing unless the edit that fixes its cuts was
  accepted.
- It's only tested that the words which are saved as struck are those that the dialog showed, and
  that a panel which is no longer crowded isn't cut. So is the note's wording. How long fixed cuts
  last is proved for a panel's copy and for revising a single line, and is otherwise only tested.

**Suggested cuts never take an emphasized word.** It's proved that no suggested word has a bold
letter. That any are suggested, that they're enough, and what else they spare are only tested.

**Every word of a pasted script lands exactly once,** in the title, a description, a speaker's name
or a speech. Only the headings' keywords and numbers, line numbers and directions may go, and a cue
or a heading is never lettered as part of the speech before it. This is only tested.

**After a revision, every word of the script is lettered once, in order, with its emphasis,** except
in lines that you unticked.

- It's proved that the comic, or the one page, has as many pages, panels and lines as were found in
  the script, and that each line that isn't unticked has the words of the script's line in its
  place. With "This page only", the title and the other pages are unchanged.
- It's proved that revising a single line gives it the speaker, the voice, the tail and the mark
  that [Revisions](#revisions) describes.
- It's only tested that every ticked line is revised in that way. So are reading the script, telling
  whether two names are the same speaker's, a new line's speaker, voice and mark, and the titles and
  descriptions.

**A revision never moves a balloon or a face within its panel, and a line that it keeps unchanged
loses nothing.** This is proved only of the pages, panels and lines that it *pairs* with the
script's. Pairing is a guess, and is only tested, against a slow model. So a line that the writer
didn't touch can still lose its staging, or get that of a line which says the same.

- It's proved that nothing is paired twice, or ends up in another page or panel. A paired page keeps
  its chosen layout, which is used while it suits, and a paired panel keeps its faces. A paired
  line's balloons keep their spots and their order, though a reworded line may have fewer.
- It's proved that a paired line is exactly as it was if it's unticked, or has the same words,
  speaker and voice. If just its words are the same, it keeps its text and its balloons.
- It's proved that finding room moves only the first balloon of a line that's new or was never typed
  in, and that clearing the "Revised" marks changes nothing else.

**What's taken in is exactly what the preview showed.** The preview compares your comic with the one
that will be saved, whose new lines are only then given room. If another tab has saved meanwhile,
nothing is taken in until the preview has caught up. This is only tested.

**Removing a face, a panel or a page changes nothing else.** It's proved that it goes, unless it's
the comic's only page or a page's only panel. Every other face, and every other panel's contents,
are as they were.

**Duplicating a panel changes nothing else, and afterwards the two are separate.**

- It's proved that a page with room for one gains a panel straight after the original. That has the
  same description, faces and lines, with their balloons, tails and "Revised" marks, and each has a
  new id of its own. The other panels' contents, the chosen layout, the other pages and the title
  are as they were.
- It's only tested that typing, dragging and deleting in one then leave the other alone, and that
  the two are drawn alike.

**Your work is never replaced without your say.** Starting a blank comic, opening the sample,
lettering a script and opening a downloaded copy all ask first, and offer to download the comic that
would go. They don't ask if that's the untouched sample, an untouched blank comic, or the same as
what's coming. Cancel or Escape keeps a pasted script, and Undo reverses Replace. A revision has its
preview in place of the question. This is only tested.

**Whatever the title is, "Download a copy" gives a file that opens as the same comic.** This is only
tested, with real files in Chromium.

## The finer rules

### Writing and staging

- Write `\*` for a plain star, and bleep a word as `f**k` or `#@*%!`. One or two stars are *inside*
  a word when a letter, a digit or one of `# @ $ % &` touches each side. They pair only with stars
  in that word, and are otherwise lettered. A star that can close a phrase does that first, so
  `*holy sh*t*` is a bleep in bold.
- Drag a line's handle to reorder it, or to move it to another panel.
- Drag balloons, faces and the tips of tails, or nudge them with the arrow keys. Escape abandons a
  drag. Enter or Space goes from a balloon or a face to its controls in the sidebar.
- A page holds up to nine panels. "Duplicate panel" is in a panel's options, and puts the focus in
  the copy's description. No balloon then looks for room, even if it now overflows.
- A new balloon looks for room while it's first being typed, and then stays put.
- Splitting a speech makes linked balloons, and each goes when its last word is deleted. The speech
  has one tail, from whichever of them is nearest to where it points.
- Typed words go in the balloon of the words that they replace or are typed against, even if that
  was empty for a moment. This lasts for a *run* of typing, which ends when you type elsewhere,
  leave or empty the field, or change over three words across a split. An edit across a split places
  it by comparing the old words with the new.
- Two words that run together go in the first one's balloon. If you then delete the first, the
  second goes back to its own, unless that has gone. Once a word has lost its beginning, all that's
  typed before it goes in its balloon, until you've retyped exactly what was erased.
- The capitals are the page's own pen strokes, so lines break alike on every device. A word with any
  other character, or with two accents above a letter, is drawn in the device's font.
- The page is always light, as a proof on paper is.

### Snags

- Each panel is judged alone, so a balloon that hides a face in the next is flagged only as
  overflow.
- A question is a balloon with a question mark, and its answer is the next speech in that panel by
  someone else. A caption or a thought doesn't answer what's asked aloud. Any other departure from
  the script is "read out of order". A link between balloons doesn't change the reading order.
- A panel is crowded when its balloons' areas add up to over 35% of it, to the nearest percent. Its
  flag names it, since the label may have to stand in another panel.
- The proof labels up to six flags of each kind in a panel, in up to 64 letters. The script lists
  them all in full, and the headline counts them.

### Cuts

The note covers each panel that's crowded now, and the bars in its dialog all share one scale. It
quotes a lettered star or backslash as it is, and puts stars round emphasis.

**Only fixed cuts are made.** Until a panel's cuts are *fixed*, they're only suggestions, and it
says "Not asked yet". Striking or sparing a word fixes its panel's. Copying the note fixes all that
it shows, as one step to undo, even if the browser won't copy.

- Fixed cuts belong to their line. They outlast a reload, staging, layouts, a new speaker or voice
  and edits to other lines, and they go with the line to another panel.
- Typing in a line drops its fixed cuts, and so does a revision that rewords it. A panel that's
  thereby left with none gets fresh suggestions, which aren't fixed.
- If you spare all of a panel's cuts, none are suggested until you type in the line where you spared
  the last. A panel that had none to offer counts as asked until one of its lines is typed in or
  added.
- A panel's copy has no fixed cuts, since the writer was never asked about the copy.

**Suggestions are a guess,** so look over the note. They take fillers first, and then whole
sentences, but never the whole of a question or of a speech's last sentence. No sentence ends at an
initial, an ellipsis or one of the titles Mr., Mrs., Ms., Dr., St., Prof., Capt., Sgt. and Lt. Nor
does one end before a small letter, in a speech that starts with a capital.

The fillers are absolutely, actually, basically, certainly, completely, definitely, honestly, just,
literally, quite, really, simply, totally and very, in lower case and with no punctuation. You can
strike any, but none is suggested in the places below. Except where it says so, a neighbor's case
and punctuation make no difference.

- It starts a sentence.
- It comes straight after "a", "an", "the" or "not", with no punctuation between.
- It comes straight after "never", "cannot" or a word that ends in "n't", with either apostrophe.
- It comes straight before "and", "or" or "much".

### Pasted scripts

Telling a heading or a cue from prose is a guess, so look over what was found.

**A heading** is a line that starts with PAGE, PAGES or PANEL, in any case, and then a space and a
number. It's never a cue. The rest of the line describes the panel, or the page's first panel.

- A number is in figures, or in English words from `ONE` to `SIXTY-NINE`, with the hyphen.
- The punctuation that closes the number goes, and so does a dash or a colon that stands alone after
  it. A word, an opening parenthesis, a quotation mark or a star stays, as in `PANEL 1—Wide shot.`
- Pages are numbered by their order, and a script that has over nine panels on one is refused.
- PAGES is a spread, which makes two pages whatever its numbers are. Its panels go on the first, and
  the second has one blank panel. A dash, AND or & may join a second number to the first. If that's
  no higher and a word follows, as in `PAGES 4—Two armies`, it starts the description.
- `PAGE 1, PANEL 2` starts a panel. It also starts a page, unless its page number is that of the
  page heading before it, or either number of the spread that it's in. `PAGES 2-3, PANEL 2` likewise
  stays in that spread. A comma, a full stop, a colon, a dash or only a space may part the two
  halves.
- What comes before the first PAGE or PAGES isn't lettered. Its first line is the title, and the
  rest describes the first panel. But before a page or a spread that's numbered 2 or more, it's read
  as page 1 if it opens with a cue or has a PANEL heading.

**A cue** is what stands before a line's first colon, as in `2. OLD CRAB (whispering): Hush.` It
starts a speech, which runs to the next cue or heading, or to a blank line after its words.

- A name whose letters are all capitals may have up to eight words. Any other may have three, and
  none may begin in lower case. The line number and the direction aren't counted.
- A number at the start is a line number only if a space, a full stop or a closing parenthesis
  follows it. So `1ST COP` and `007` are names, but `2 COPS` is line 2, by COPS. A name that starts
  with a digit can't have only small letters, which leaves `5pm: the kitchen` as prose.
- A direction, such as "(off)", may set the voice, and is then dropped. One that's left open runs to
  the colon. Words after it stay in the name, as in `ANN (off) AND BO`, though the rule of three
  words only looks at those before it.
- A colon between two digits is a time, and makes no cue.

**The voice** comes from the cue's directions, which are parted at commas and parentheses. A part
names a voice if it has one of these whole words, in any case, with no "no", "not" or "without"
earlier in that part. A word is a run of letters and digits, and the highest voice in this list
wins.

1. Narration is named by caption, captions or narration, or by cap if that's the part's only word.
   The speakers CAP, CAPTION, NARRATOR and NARRATION are always narration.
2. A whisper is named by whisper, whispers, whispered or whispering.
3. A thought is named by thought, thoughts, think, thinks or thinking.

### Revisions

"Take in a revised script…" reads the writer's new draft as any pasted script, and keeps your
staging. Its preview lists every difference, and you can untick a changed line. "This page only"
revises the open page, and refuses a script of several pages, or a spread.

**Pages are paired first,** then the panels of paired pages, and then the lines of paired panels.
Each takes these three steps, and a tie goes to the earliest old one and then the earliest new. The
rest are new or removed.

1. Those with identical names, dialogue and descriptions are paired. Spacing, the case of a name, a
   voice, and markup that letters the same make no difference here.
2. The most alike are paired, down to one half inclusive. Likeness is twice the words that two
   share, over both their totals. Names, dialogue and descriptions are counted, with repeats. Words
   are parted at spaces, and case and all but letters and digits are ignored, so `Eighty-six!` is
   `eightysix`.
3. Of those left, pages or panels in the same position are paired, as are lines with the same
   speaker.

**The comic gets the script's pages, panels and lines,** in the script's order, as one step to undo.

- The title and the descriptions are the script's. Yours stay where it gives none, or where it
  differs only in spacing.
- A line that differs only in spacing, the case of its speaker's name, or markup that letters the
  same is unchanged. The case of its words does count.
- A reworded line changes as if you had pasted over its words.
- A line with a new speaker takes its cue's voice and loses an aimed tail. Otherwise a cue that
  names no voice keeps yours. `CAPTION:` names one, and no cue names plain speech.
- A new line finds room around the faces and balloons that stay. So does one that you had added and
  never typed in.
- An unticked line takes its turn in the script's order. It's ticked again if the pasted text comes
  to say something else for it, or the dialog is closed.
- The first page that's new, moved or changed is opened, or else the one after a page that went.
- Changed and new lines are marked "Revised" until File clears the marks, even if they're typed in
  or moved. A page's tab is marked while it has a marked line, so one that has only lost lines
  isn't.

### Saving and undoing

- Undo goes back 200 steps, and starts over after a reload or a change in another tab. A *burst* of
  typing in one field, or of nudging one thing, is a single step, which ends at a pause of two
  seconds.
- A tab that has missed another's change shows it at the next edit, and asks for that edit again.
- A downloaded copy is named by the title's first 50 characters (code points), or "Untitled" if
  those are blank or only dots.

## Limits

**The browser and files**

- Stet's pages are experimental, and this one has only been tried in Chromium.
- Only one comic is saved, and a killed browser may lose the last edits.
- A text file must be UTF-8, and of several that are opened together, only the last is kept.
- A printout's key has no dots unless backgrounds are printed.

**Lettering**

- It's for languages that read from the left and have spaces. Lines only break at spaces, and words
  run from left to right even in Hebrew.
- A word in the device's font is measured by an estimate. A very wide font or sign, such as ‱,
  overruns it without a flag.
- Beside a long word, a stack may have a short line between two longer ones.
- A balloon may cover a sliver of a face, a few units deep, without a flag.
- A bleep can be taken for emphasis. `f*ck*ng` is lettered FCKNG with CK in bold, as
  `un*believ*able` would be. `*f*ck*` has a bold F, and `*uck this shi*` loses both stars. Write
  `\*` for those.

**Reading a script**

- `[PAGE 1]`, `PAGE1`, `PANEL 3A` and `PAGE IV` aren't headings. A script that has only those lands
  in one panel, and a long one then freezes the page for minutes.
- `Page two is missing.` is a heading, and `PAGE TWENTY ONE` is page 20, described as "ONE".
- The note's page numbers may not be the writer's. A script that starts at `PAGE 12` gets a note
  about page 1, and `PAGE 12 (CONT'D)` starts another page.
- `Man in the hat: Go.` and `Dr. van Helsing: Only me.` are taken for prose, and join any speech
  just above. `THE FIRST RULE IS: RUN.`, `Setting: a jetty.` and `SFX: BOOM` get balloons. A
  direction on a line of its own is lettered.
- "(lost in thought)" makes a thought, and "(never whispering)" a whisper. "(hushed)", "(not loud
  but whispered)" and `CAPTION 2:` are plain speech.

**Cuts**

- Only nine titles are known, so a suggested cut can end a sentence at `Col.` or at the `No.` of
  `No. 10`. A cut can also leave half of a pair of quotation marks.
- A script in capitals is offered no fillers.
- Only the word on each side of a filler is looked at. So "isn't it just a rock" and "our just king"
  lose their "just", while "it's very much alive" keeps a "very" that could go.
- Making the cuts respells that line's `f**k` as `f\*\*k` in the script, which letters the same.
- Asking for cuts takes minutes if one speech has thousands of words.

**Revisions**

- A line that moves to another panel, or a panel that moves to another page, is removed and made
  afresh. So it loses its staging, as does one part of a page or a panel that's divided in two.
- So does a page or a panel that's both moved and mostly rewritten, and a line that's mostly
  rewritten and given to someone else. Whatever has taken its position may get its faces.
- An unrelated line by the same speaker takes over the balloons of one that was cut.
- Order plays no part in likeness. Of two lines, panels or pages that say the same, it's the later
  that goes, whichever the writer cut. Rewording the first of the two swaps their staging.
- Your own descriptions count, so a script that leaves them out is less like the comic.
- A no-break space or a curled apostrophe in a line counts as a change.
- Rewording a line can move its split into the middle of a sentence.
- A renamed character's tails let go of their faces, which keep the old name.
- "This page only" drops an opening description that has no heading, since that's read as the title.

## The code

    stet test           # some of the tests need Chromium
    stet test --scripts # and those in test/ need Python too
    stet prove

In site/src, editor.stet has the comic, its history and the selection. script/, proof/ and sidebar/
draw the three columns, and revising/ draws the dialog for a revised script. The page tests share
their steps through driving.tests, and first_page.tests follows the example above.

rules/ has no vars or views. These are the files there to start from:

| For | Read |
|-|-|
| what's saved | comics, speeches, new_ids |
| a line's words and emphasis | words, and markup, which is never built and says what a tidy line means |
| a pasted script | manuscript, headings, cues, voices, new_comic |
| a revised script | revision, pairing, preview |
| comparing names and text | names, bare_text |
| cuts | note, suggested_cuts, sentences, fixed_cuts, cuts |

The page uses Stet's look, panes, zoomable, sortable, undo, uploads, icons, dialog, toasts, tabs,
menus, tooltips, shortcuts and combobox. It leaves these parts:

- data_table doesn't fit, since the crowding figures are a bar chart in the story's order.
- diff_view doesn't, since each word of a proposed cut has to be a button. In a revision's preview
  it would show a change of emphasis as a note, where both the old word and the new have to be seen.
- tree_view doesn't, since the script's rows are fields to type in, and a tree keeps the focus.
