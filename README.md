# Comic Balloon Script Editor

A letterer edits a comic's dialogue here while a live proof shapes the balloons, traces the order
in which they'll be read, and flags what would trip a reader up. It's a web page with no server,
written in Stet, whose pages are experimental. It has only been tried in Chromium.

    stet run --watch    # serves the page, and needs Node 22.15 or later
    stet test           # some of the tests need Chromium
    stet test --scripts # and those in test/ need Python too
    stet prove

## Limits

- It's for languages that read from the left and have spaces.
- One comic is saved, and a killed browser may lose the last edits.
- `SFX:` gets a balloon.
- A bleep can be taken for emphasis if its word has other stars. `f*ck*ng` is lettered FCKNG with CK
  in bold, as `un*believ*able` would be, and `*f*ck*` has a bold F. So can a star that isn't inside a
  word, as in `*uck this shi*`. Write `\*` for those.

## Using it

The page opens with a short story that has six snags to mend.

- **Write** in the script. `*Stars*` mark emphasis, and `\*` is a plain star. Drag a line's handle to
  reorder it, or to move it to another panel.
- **Bleep** a word as `f**k` or `#@*%!`. One or two stars are *inside* a word when a letter, a digit
  or one of `# @ $ % &` touches each side. They pair only with stars in that word, and are otherwise
  lettered. A star that can close a phrase does that first, so `*holy sh*t*` is a bleep in bold.
- **Stage** it on the proof. Mark faces, and drag balloons, faces and the tips of tails, or nudge
  them with the arrow keys. Escape abandons a drag.
- **Shape** a selected balloon in the sidebar, by choosing its line breaks or splitting it. Enter or
  Space goes there from a balloon or a face.
- **Hold a shot** with "Duplicate panel", in a panel's options, unless its page has nine. The copy
  comes straight after it, with its description, faces, lines, balloons and "Revised" marks. No
  balloon looks for room, even if it now overflows. The copy's description gets the focus.
- **Ask for cuts** where the bars show a crowded panel. Strike or spare words, copy the note, and
  make the cuts once the writer agrees. Only *fixed* cuts are made, and other panels say "Not asked
  yet". Copying the note fixes all that it shows, as one step to undo, even if the browser won't
  copy. Striking or sparing a word fixes its panel's. The note quotes a lettered star or backslash
  as it is, and puts stars round emphasis. The dialog's bars all share one scale.
- **File** brings in a script that's typed as `PAGE 1`, `PANEL 1` and `NAME: words`. It also
  prints a proof, and downloads a copy of the comic. That's named by the title's first 50 characters
  (code points), or "Untitled" if those are blank or only dots.
- **Take in a revised script**, also from File, to get the writer's new draft and keep the staging.
  A preview lists every difference, and a changed line that's unticked stays as it is. Changed and
  new lines are then marked "Revised", as are their pages' tabs, until File clears the marks.

One comic is saved in the browser as you work. Undo (Ctrl+Z) goes back 200 steps, and starts over
after a reload or a change in another tab. A burst of typing in one field, or of nudging one thing,
is a single step, which ends at a pause of two seconds. A tab that has missed another's change shows
it at the next edit, and asks for that edit again. While a dialog is open, Undo and Redo, by key or
from the browser's menu, change only that dialog's own text box.

## How a pasted script is read

Telling a cue or a heading from prose is a guess, so look over what was found.

**A heading** is a line that starts with PAGE, PAGES or PANEL, in any case, and then a space and a
number. It's never a cue. The rest of the line describes the panel, or the page's first panel.

- A number is in figures, or in English words from `ONE` to `SIXTY-NINE`, with the hyphen.
- The punctuation that closes the number goes, and so does a dash or a colon that stands alone after
  it. A word, an opening parenthesis, a quotation mark or a star stays, as in `PANEL 1—Wide shot.`
- Pages are numbered by their order, and a script that has over nine panels on one is refused.
- PAGES is a spread, which makes two pages whatever its numbers are. Its panels go on the first, and
  the second has one blank panel. A dash, AND or & may join a second number to the first. If
  that's no higher and a word follows, as in `PAGES 4—Two armies`, it starts the description.
- `PAGE 1, PANEL 2` starts a panel. It also starts a page, unless its page number is that of the page
  heading before it, or either number of the spread that it's in. `PAGES 2-3, PANEL 2` likewise stays
  in that spread. A comma, a full stop, a colon, a dash or only a space may part the two halves.
- What comes before the first PAGE or PAGES isn't lettered. Its first line is the title, and the
  rest describes the first panel. But before a page or a spread that's numbered 2 or more, it's read
  as page 1 if it opens with a cue or has a PANEL heading.
- So `PAGE1`, `PANEL 3A` and `PAGE IV` aren't headings, but `Page two is missing.` is one.
  `PAGE TWENTY ONE` is page 20, described as "ONE".

**A cue** is what stands before a line's first colon, as in `2. OLD CRAB (whispering): Hush.` It
starts a speech, which runs to the next cue or heading, or to a blank line after its words.

- A name whose letters are all capitals may have up to eight words. Any other may have three, and
  none may begin in lower case. The line number and the direction aren't counted.
- A number at the start is a line number only if a space, a full stop or a closing parenthesis
  follows it. So `1ST COP` and `007` are names, but `2 COPS` is line 2, by COPS. A name that starts
  with a digit can't have only small letters, which leaves `5pm: the kitchen` as prose.
- A direction, such as "(off)", may set the voice, and is then dropped. One that's left open runs to
  the colon. Words after it stay in the name, as in `ANN (off) AND BO`, though the rule of three
  words only looks at those before it.
- A colon between two digits is a time, and makes no cue.
- So `Man in the hat: Go.` is taken for prose, and `THE FIRST RULE IS: RUN.` for a cue.

**The voice is a guess** from the cue's directions, which are parted at commas and parentheses. A
part names a voice if it has one of these whole words, in any case, with no "no", "not" or "without"
earlier in that part. A word is a run of letters and digits.

1. Narration: caption, captions or narration, or cap if that's the part's only word.
2. Whisper: whisper, whispers, whispered or whispering.
3. Thought: thought, thoughts, think, thinks or thinking.

If several are named, the highest in this list wins. The names CAP, CAPTION, NARRATOR and NARRATION
are always narration. The rule only knows those words, so "(lost in thought)" makes a thought, and
"(never whispering)" a whisper, while "(hushed)" and "(not loud but whispered)" are plain speech.

## How a revision is taken in

The script is read and refused as above. "This page only" revises the open page and leaves the
title. It refuses a script of several pages, and a spread is two.

**Which old thing a new one stands for is a guess,** so look over the preview. Pages are paired,
then the panels of paired pages, then the lines of paired panels. Each is paired once at most, in
this order, and a tie goes to the earliest old one and then the earliest new.

1. Those with identical names, dialogue and descriptions. Spacing, the case of a name, and markup
   that letters the same make no difference here, and nor does a voice.
2. The most alike, down to one half inclusive. Likeness is twice the words that two share, over both
   their totals. Names, dialogue and descriptions are counted, with repeats. Words are parted at
   spaces, and case and all but letters and digits are ignored, so `Eighty-six!` is `eightysix`.
3. Of those left, pages or panels in the same position, and lines with the same speaker.

The rest are new or removed. The guess has these limits:

- A line that moves to another panel, or a panel that moves to another page, is removed and made
  afresh. So it loses its staging, as does one part of a page or a panel that's divided in two.
- So does a page or a panel that's both moved and mostly rewritten, and a line that's mostly
  rewritten and given to someone else. Whatever has taken its position may get its faces.
- An unrelated line by the same speaker takes over the balloons of one that was cut.
- Order plays no part in likeness. Of two lines, panels or pages that say the same, it's the later
  that goes, whichever the writer cut.
- Her own descriptions count, so a script that leaves them out is less like the comic.

**The comic gets the script's pages, panels and lines,** in the script's order, as one step to undo.

- A paired page keeps its layout while that suits, and a paired panel keeps its faces.
- The title and the descriptions are the script's. Hers stay where it gives none, or where it
  differs only in spacing.
- A line that differs only in spacing, the case of its speaker's name, or markup that letters the
  same is unchanged, and keeps everything. The case of its words does count.
- A reworded line changes as if she had pasted over its words, which drops its fixed cuts. One that
  only has a new speaker or voice keeps them.
- A line with a new speaker takes its cue's voice and loses an aimed tail. Otherwise a cue that names
  no voice keeps hers. `CAPTION:` names one, and no cue names plain speech.
- A new line finds room around the faces and balloons that stay. So does one that she had added and
  never typed in, since it has no balloon yet.
- An unticked line takes its turn in the script's order, and gets no mark. It's ticked again if the
  pasted text comes to say something else for it, or the dialog is closed.
- The first page that's new, moved or changed is opened, or else the one after a page that went.
- A mark stays with its line, even if that's typed in or moved. A tab is marked while its page has a
  marked line, so a page that has only lost lines isn't.

## Which fillers are suggested

**That a word is only a filler is a guess,** so look over the note. The fillers are absolutely,
actually, basically, certainly, completely, definitely, honestly, just, literally, quite, really,
simply, totally and very, in lower case and with no marks. None is suggested in these places, though
she can still strike it:

- At the start of a sentence.
- Straight after "a", "an", "the" or "not", with no mark between.
- Straight after "never", "cannot" or a word that ends in "n't", with either apostrophe.
- Straight before "and", "or" or "much".

Otherwise the case of those neighbors and the marks round them make no difference. Only the word on
each side is looked at. So "isn't it just a rock" and "our just king" still lose their "just", while
"it's very much alive" keeps a "very" that could go.

## The rules that it keeps

The proofs are about the code in site/src/rules, and cover calls that return. The two that say "of
the page" rest on Stet's experimental model of pages. These gaps are shared by several rules:

- What the page draws, and which edit each control makes, is only tested.
- "Doesn't move" is about what's saved. A balloon's or a face's *spot* is a share of its panel, so it
  follows the panel into another layout. A tail that she hasn't aimed follows its speaker's face.
- It's only tested that a split stays between the same words through typing, cuts and revisions. That
  also decides whether a linked balloon is left empty, and goes.
- It's only tested that a balloon finds a good place, and that it stops looking once it has been typed.
- Edits find things by their ids. A new id is proved to be unused, and it's checked on every change
  that no two things share one.

**Every scripted word appears exactly once, in order, with its emphasis.**

- Proved: each panel's balloons hold exactly the words of its speeches, however they're split and
  broken into lines. Reading a speech as words loses nothing but stars, backslashes and spaces.
- Proved: in a *tidy* line, the words are what's between the spaces, and the bold letters are just
  those between a pair of stars. A line is tidy if all of these hold:
  - Each phrase opens with one or two stars and closes with as many, and they touch its words.
  - A phrase that starts or ends inside a word is all within that word.
  - Any other star or backslash has a backslash before it.
- Only tested: which stars pair up in any other line, such as one with the bleep `d*mn`. So are turning
  letters into capitals, and joining accents to their letters.

**A balloon is widest in the middle.**

- Proved: no line measures wider than the middle one, or than the wider of the middle two.
- Only tested: finding a shapely stack, since one long line would pass that. Beside a long word, a
  stack may still have a short line between two longer ones.

**Type never shrinks, and overflow is flagged.** The code has one size of type.

- Proved: every line, as it's measured, lies inside its oval with at least 7 units of air on each
  side, where a capital is 20 high. Its words run from left to right without touching. Every oval
  that crosses its panel's border gets a flag.
- Only tested: that what's drawn keeps to the measure, that an oval isn't needlessly large, and that
  the view widens to show one that runs off the paper. A word in the device's font is measured by
  an estimate, which a very wide font or sign, such as ‱, overruns without a flag.

**Editing one speech leaves the other balloons where they were.**

- Proved: none of the edits below changes another speech, a face, a layout, a description or the
  title. This is proved of the speech that's edited:

  | The edit | Its own speech |
  |-|-|
  | Typing | has the new text. Its balloons keep their spots and their order, though some may go. One that went in the same run of typing may come back, but not when the text gets shorter |
  | A new speaker or voice, or "Aim tail at speaker" | changes in that alone |
  | Choosing line breaks | saves those breaks, and no balloon moves |
  | Splitting or joining | gains or loses the next balloon, and no other moves |
  | Finding room | changes in nothing but that balloon's spot |
  | Adding or deleting a line | is at the turn that was asked for, or is gone from its panel |
  | Moving a line | is at the new turn with the same text, and is unchanged if that's in the same panel |

- Proved: each balloon is centered on its own spot. A drag changes no other speech on the page. In
  its panel, a balloon or a tail goes where it's dragged, and nothing but what's dragged moves.
- Only tested: that a word which has only lost letters stays in its balloon, along with any letters
  that are then typed against it. So are the results of dragging, renaming and resizing a face.

**Her work is never replaced without her say.** This is only tested. Starting a blank comic, opening
the sample, lettering a script and opening a downloaded copy all ask first, and offer to download the
comic that would go. They don't ask if that's the untouched sample, an untouched blank comic, or the
same as what's coming. Cancel or Escape keeps a pasted script, and Undo reverses Replace. A revision
has its preview in place of the question.

**Whatever the title is, "Download a copy" gives a file that opens as the same comic.** This is only
tested, with real files in Chromium.

**After a revision, every word of the script is lettered once, in order, with its emphasis,** except
in lines that she unticked.

- Proved: the comic, or the one page, has as many pages, panels and lines as were found in the
  script. Each line that isn't unticked has the words of the script's line in its place.
- Proved: with "This page only", the title and the other pages are unchanged.
- Proved of revising a single line: it gets the speaker, the voice, the tail and the mark that the
  rules above give it, and loses its fixed cuts if it's reworded.
- Only tested: that every ticked line is revised in that way. So are reading the script, telling
  whether two names are the same speaker's, a new line's speaker, voice and mark, and the titles and
  descriptions.

**A revision never moves a balloon or a face within its panel, and a line that it keeps unchanged
loses nothing.** This is proved only of what's paired. Pairing is a guess, and is only tested, against
a slow model of its three steps. So a line that the writer didn't touch can still lose its staging,
or get that of a line which says the same.

- Proved: nothing of hers is paired twice, or ends up in another page or panel. A paired page keeps
  its chosen layout, and a paired panel its faces. A paired line's balloons keep their spots and their
  order, though a reworded line may have fewer.
- Proved: a paired line is exactly as it was if it's unticked, or has the same words, speaker and
  voice. If just its words are the same, it keeps its text, its balloons and its fixed cuts.
- Proved: finding room moves only the first balloon of a line that's new or was never typed in.
  Clearing the marks changes nothing else.

**What's taken in is exactly what the preview showed.** This is only tested. The preview compares her
comic with the one that will be saved, whose new lines are only then given room. If another tab has
saved meanwhile, nothing is taken in until the preview has caught up.

**Removing a face, a panel or a page changes nothing else.**

- Proved: it goes, unless it's the comic's only page or a page's only panel. Every other face, and
  every other panel's contents, are as they were.

**Duplicating a panel changes nothing else, and afterwards the two are separate.**

- Proved: unless the page has nine panels, it gains one straight after the original. That has the same
  description, faces and lines, with all their staging and marks, but no fixed cuts. Every other
  panel's contents, the chosen layout, the other pages and the title are as they were.
- Proved: the copy, its faces and its lines each get a new id of their own.
- Only tested: that typing, dragging and deleting in one then leave the other alone, and that the two
  are drawn alike.

**Undo restores words and positions together.** Each step is a copy of the whole comic.

- Proved, whatever came before: Undo brings back exactly the comic from before a change, or before
  a whole burst of them, and Redo the one from after it. Two changes are undone in turn. Redo
  reverses any Undo.
- Proved of the page: the comic is only saved by an Undo, a Redo, or a change that Undo has been told
  about.
- Only tested: that Undo is given the right comic to keep, and going back further than two steps.

**Undo and Redo never change the comic behind an open dialog.** This is only tested, in Chromium,
for each kind of field and each dialog.

**The thread follows one rule.** Panels are read in tiers, from the left. Within a panel, one balloon
is *above* another if the other starts below its middle, and the reader takes the leftmost balloon
that has nothing unread above it. A tie goes to the one that's earlier in the script.

- Proved: a panel's order is exactly that, and has each balloon once. It never goes back to one
  that's above, or to one that starts further left and no lower. In a panel with two level balloons,
  the left one is read first, even if it starts lower.
- Only tested: the order of the panels.

**Early answers, crossed tails and covered faces are flagged.** Each panel is judged alone, so a
balloon that hides a face in the next panel is flagged only as overflow.

- Proved: a balloon is flagged as an answer before its question if the thread comes to it first, and
  only then. The next section says what counts as a question and an answer.
- Proved: a panel has as many flags for crossed tails as it has pairs of tails that cross. A tail
  counts as the straight line from its root to its tip.
- Proved: it has as many flags for covered faces as it has faces that a balloon is found to touch.
- Only tested: that these checks are given every face and tail, in the right place, and each balloon's
  speaker and voice. So are each flag's label, and finding that a balloon touches a face, which may
  miss a sliver a few units deep.

**Making the cuts never takes a word that she hasn't copied in a note, or marked in its panel.**

- Proved: a panel that's cut loses just the words that were saved as struck, and no balloon or face
  moves. A speech with none struck keeps its text and all its balloons, and other panels are unchanged.
- Proved: making the cuts changes nothing in a panel that has no word struck, not even the marks by
  which it counts as asked.
- Proved: the words that are left keep their letters and their emphasis, provided that any accents
  are joined to their letters (Unicode's NFC).
- Proved of the page: "Copy note" copies nothing unless the edit that fixes its cuts was accepted.
- Only tested: that the words which are saved as struck are those that the dialog showed, and that
  a panel which is no longer crowded leaves the note and isn't cut.
- Only tested: that fixed cuts outlast a reload, staging, layouts and edits to other lines. Typing in
  a line drops its own, and a panel that's thereby left with none gets fresh suggestions, unfixed.

**Suggested cuts never take an emphasized word.**

- Proved: no word that's suggested has a bold letter.
- Only tested: that any are suggested, that they're enough, and that they spare questions, last
  sentences and the fillers that a neighbor needs.

**Every word of a pasted script lands exactly once,** in the title, a description, a speaker's name
or a speech. Only the headings' keywords and numbers, line numbers and directions may go, and a cue
or a heading is never lettered as part of the speech before it. This is only tested.

The other flags, the crowding figures and the note are only tested.

## Choices that the brief left open

- A link between balloons doesn't change the reading order. A speech has one tail, from whichever of
  its balloons is nearest to where it points.
- A question is a balloon with a question mark, and its answer is the next speech in that panel by
  someone else. A caption or a thought doesn't answer what's asked aloud. Any other departure from
  the script is "read out of order".
- A panel is crowded when its balloons' areas add up to over 35% of it, to the nearest percent. Its
  flag names it, since the label may have to stand in another panel.
- The proof labels up to six flags of each kind in a panel, in up to 64 letters. The script lists
  them all in full, and the headline counts them.
- Suggested cuts take English fillers first, and then whole sentences. They never take an emphasized
  word, or the whole of a question or of a speech's last sentence. No sentence ends at a title, an
  initial or an ellipsis, or before a small letter in a speech that starts with a capital.
- A line takes its fixed cuts with it to another panel. If she spares all of a panel's cuts, none
  are suggested until she types in the line where she spared the last. A panel that had none to
  offer counts as asked until one of its lines is typed in or added.
- A panel's copy has none of its fixed cuts, since the writer was never asked about the copy. If it's
  crowded, it says "Not asked yet".
- A new balloon looks for room while it's first being typed, and then stays put. A linked balloon
  goes when its last word is deleted.
- Typed words go in the balloon of the words that they replace or are typed against, even if that
  was empty for a moment. This lasts for a *run* of typing, which ends when she types elsewhere,
  leaves or empties the field, or changes over three words across a split. An edit across a split
  places it by comparing the old words with the new.
- Two words that run together go in the first one's balloon. If she then deletes the first, the
  second goes back to its own, unless that has gone. Once a word has lost its beginning, all that's
  typed before it goes in its balloon, until she has retyped exactly what was erased.
- Positions are shares of a panel, so they follow it into another layout. A page has up to nine panels.
- The capitals are the page's own pen strokes, so lines break alike on every device. A word with any
  other character, or with two accents above a letter, is drawn in the device's font, at an
  estimated width. Lines only break at spaces, and words run from left to right.
- The page is always light, as a proof on paper is.

## The code

In site/src, rules/ has no vars or views. editor.stet has the comic, its history and the selection.
script/, proof/ and sidebar/ draw the three columns, and revising/ the dialog for a revised script.
rules/markup.stet is never built, and only says what a tidy line means, for the claims.

It uses Stet's look, panes, zoomable, sortable, undo, uploads, icons, dialog, toasts, tabs, menus,
tooltips, shortcuts and combobox. These parts were left:

- data_table, since the crowding figures are a bar chart that has to stay in the story's order.
- diff_view, since each word of a proposed cut has to be a button. In a revision's preview it would
  show a change of emphasis as a note, where both the old word and the new have to be seen.
- tree_view, since the script's rows are fields to type in, and a tree keeps the focus for itself.
