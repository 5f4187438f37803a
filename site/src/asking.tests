import json
import test_tabs { BrowserTab, css, open_tab }
import ./driving {
  copy_note, lettered, not_asked_yet, open_copy, save_in_another_tab, saved_comic, tab_with,
  toggle_cuts,
}
import ./rules/comics { Comic }
import ./rules/edits
import ./rules/manuscript
import ./rules/new_comic
import ./rules/sample

with test_tabs

fn open_note() -> BrowserTab {
  tab = open_tab("/")
  tab.click("Ask the writer for cuts")
  tab
}

fn texts_in(comic: Comic) -> List<Text> { comic.ids().filter_map(id => comic.speech(id)?.text) }

test "the note names each cut, and copying it leaves the script alone" {
  tab = open_note()
  tab.click("Copy note")
  expect tab.copied() == """
    Lettering note for “The Night Light”

    2 panels have more dialogue than the art has room for. I’d like to keep the balloons to 35% of a panel without shrinking the type. Would these cuts work for you?

    Page 1, panel 4 (42 words, 39% of the panel)
    - ODO: cut “It is quite a lot of stairs, when you add them up.”
      It would read: “I have lit this lamp every single night for forty years. My mother lit it before me, and her father before her. And it has actually only gone out *once*.”
    That saves 12 words and brings it to 31%.

    Page 2, panel 3 (33 words, 39% of the panel)
    - WREN: cut “just” and “really very”
      It would read: “I felt the floor move. I am sure that I did. Why is the island *breathing*?”
    That saves 3 words and brings it to 35%.
    """
  tab.click("Copy note")
  tab.click("Close")
  expect texts_in(saved_comic(tab)) == texts_in(sample.story())

  // Fixing the cuts is one step, however often they're copied.
  tab.click("Undo")
  expect saved_comic(tab) == sample.story() and tab.is_disabled("Undo")
}

test "striking and sparing words changes the note" {
  tab = open_note()
  toggle_cuts(tab, ["just", "really", "very", "single"])
  expect tab.value("Note").contains("- ODO: cut “single” and “It is quite")
  expect tab.value("Note").ends_with("(33 words, 39% of the panel)\nCould you lose about 4 words?")
  expect tab.texts(css(".markup .over .percent")) == ["39%"]
}

test "making the cuts gives the figures that the note promised, and is one step to undo" {
  tab = open_note()
  tab.click("Copy note")
  tab.click("Writer agreed: make the cuts")
  expect tab.is_visible("Page 1, panel 4: 30 words, 31%")
    and tab.is_visible("Page 2, panel 3: 30 words, 35%")
  tab.click("Ask the writer for cuts")
  expect tab.has_text(css("dialog"), "There's nothing to ask for.")
  tab.press("escape")
  tab.click("Undo")
  expect tab.texts(css(".chart .over .percent")) == ["39%", "39%"]
  tab.click("Undo")
  expect tab.is_disabled("Undo")
}

test "cuts aren't made over what another tab has written meanwhile" {
  tab = open_note()
  tab.click("Copy note")
  open_tab("/").type("Words of line 1 of panel 4", "Once.")
  tab.click("Writer agreed: make the cuts")
  expect lettered(tab, 142) == "ONCE."
}

test "nor are they made or fixed over a change that this tab hasn't yet heard of" {
  button = each("Writer agreed: make the cuts", css(".markup button", text: "single"))
  tab = open_note()
  tab.click("Copy note")
  var theirs = sample.story()
  edits.rewrite(edit theirs, 142, "Once.")
  theirs.pages.truncate(each(3, 1))
  save_in_another_tab(tab, theirs, is_heard: false)
  tab.click(button)
  expect lettered(tab, 142) == "ONCE."
}

test "her own cuts wait for the writer's answer, unless the line is rewritten" {
  tab = open_note()
  toggle_cuts(tab, ["single"])
  asked = tab.value("Note")
  tab.reload()
  tab.click("Ask the writer for cuts")
  expect tab.value("Note") == asked and asked.contains("cut “single”")
  tab.click("Close")
  tab.paste("Words of line 1 of panel 4", " Ever.")
  tab.click("Ask the writer for cuts")
  expect not tab.value("Note").contains("cut “single”")
}

test "the cuts that are made are those in the note that was copied" {
  tab = open_tab("/")
  copy_note(tab)
  tab.click("Page 2")
  tab.paste("Words of line 2 of panel 3", " Hold on tight.")
  tab.reload()
  tab.click("Ask the writer for cuts")
  tab.click("Writer agreed: make the cuts")
  (before, after) = (sample.story(), saved_comic(tab))
  expect after.speech(233)?.text
    == "I felt the floor move. I am sure that I did. Why is the island *breathing*?"
  expect after.speech(234)?.text == before.speech(234).map(it => "{it.text} Hold on tight.")
  stairs = " It is quite a lot of stairs, when you add them up."
  expect after.speech(142)?.text == before.speech(142).map(it => it.text.replace(stairs, ""))
}

test "only the panels that have been asked about are cut" {
  tab = open_note()
  expect not_asked_yet(tab) == ["page 1, panel 4", "page 2, panel 3"]
  expect tab.is_disabled("Writer agreed: make the cuts")
  tab.click("Copy note")
  expect not_asked_yet(tab).is_empty()
  tab.click("Close")
  tab.paste("Words of line 1 of panel 4", " Ever.")
  tab.click("Ask the writer for cuts")
  expect not_asked_yet(tab) == ["page 1, panel 4"]
  tab.click("Writer agreed: make the cuts")
  expect saved_comic(tab).speech(142)?.words().size == 43
  expect tab.is_visible("Page 2, panel 3: 30 words, 35%")
}

test "a tab that has missed a change copies no note, since it can't fix its cuts" {
  tab = open_note()
  theirs = Comic { ..sample.story(), title: "Theirs" }
  save_in_another_tab(tab, theirs, is_heard: false)
  tab.click("Copy note")
  expect tab.copied() is none and saved_comic(tab) == theirs
  tab.click("Copy note")
  expect tab.copied() == tab.value("Note") and not_asked_yet(tab).is_empty()
}

fn make_cuts_and_ask_again(tab: BrowserTab) {
  tab.click("Copy note")
  tab.click("Writer agreed: make the cuts")
  tab.reload()
  tab.click("Ask the writer for cuts")
}

test "the words that she spared in one panel stay spared when another's cuts are made" {
  set_time_limit(120s)
  tab = open_note()
  struck = css(".markup:first-child [aria-pressed=true]")
  expect tab.count(struck) == 12
  for _ in 0..12 {
    tab.click(css(".markup:first-child :nth-child(1 of [aria-pressed=true])"))
  }

  make_cuts_and_ask_again(tab)
  expect tab.texts(css(".markup h3")).map(text => text.lower_ascii()) == ["page 1, panel 4"]
  expect saved_comic(tab).speech(233)?.text
    == "I felt the floor move. I am sure that I did. Why is the island *breathing*?"
  expect tab.count(struck) == 0 and not_asked_yet(tab).is_empty()
  expect tab.value("Note").ends_with("Could you lose about 5 words?")
  tab.click("Close")
  tab.paste("Words of line 1 of panel 4", " Ever.")
  tab.click("Ask the writer for cuts")
  expect tab.count(struck) == 12 and not_asked_yet(tab) == ["page 1, panel 4"]
}

test "a panel that had no cuts to offer still counts as asked when another's are made" {
  set_time_limit(120s)
  var comic = sample.story()
  edits.rewrite(edit comic, 142, "Why? ".repeat(60).trim())
  tab = tab_with(comic)
  tab.click("Ask the writer for cuts")
  make_cuts_and_ask_again(tab)
  expect tab.count(css(".markup")) == 1 and not_asked_yet(tab).is_empty()
}

// The note for a page of nine panels, whose first few are crowded by these lines and a question.
fn open_note_for(lines: [Str]) -> BrowserTab {
  question = "BO: Why would you tell me that now, after all these years?"
  panels = lines.map(line => "PANEL 1\nANN: {line}\n{question}\n").join("")
  script = manuscript.parse(panels + "PANEL 1\n".repeat(9 - lines.size))
  tab = tab_with(new_comic.from_script(script))
  tab.click("Ask the writer for cuts")
  expect tab.count(css(".markup")) == lines.size
  tab
}

test "no cut is suggested that would reverse or break what's said, though she can strike it" {
  set_time_limit(120s)
  tab = open_note_for([
    "That thing in the harbor isn't just a rock, and you knew it.",
    "That thing in the harbor isn’t completely safe, and you knew it.",
    "Our king is just and merciful to all who kneel before him.",
    "I thank you very much for the tea and the use of your boat.",
    "I just want the f**k out of this sh*t harbor before the tide turns.",
  ])
  expect tab.texts(css(".markup [aria-pressed=true]")) == ["just"]
  expect tab.texts(css(".markup:last-child [aria-pressed=true]")) == ["just"]
  toggle_cuts(tab, ["very"])
  expect tab.value("Note").contains("- ANN: cut “very”")
}

test "the note quotes a bleep as it's lettered" {
  tab = open_note_for(["I just want the f**k out of this sh*t harbor before the tide turns."])
  tab.click("Copy note")
  shown = tab.value("Note")
  expect shown.contains(
    "It would read: “I want the f**k out of this sh*t harbor before the tide turns.”"
  )
  expect not shown.contains(`\`) and tab.copied() == shown
}

// What WREN's and ODO's lines in page 2, panel 3 were saved with, and what the note then shows.
table Saved      | wrens: List<Int>? | odos: List<Int>? | struck: Str        | is_asked: Bool {
  all_spared     | [-1]              | []               | ""                 | true
  none_to_offer  | []                | []               | ""                 | true
  one_cut        | [1]               | []               | "just"             | true
  typed_in_since | []                | none             | "just really very" | false
}

test "a downloaded copy's fixed cuts are read as they were saved" {
  saved = Saved.all[each(0..Saved.all.size)]
  var comic = sample.story()
  edit said = comic.pages[1].panels[2].speeches
  (said[0].struck, said[1].struck) = (saved.wrens, saved.odos)
  tab = open_tab("/")
  open_copy(tab, json.encode(comic))
  tab.click("Ask the writer for cuts")
  expect tab.texts(css(".markup:last-child [aria-pressed=true]")).join(" ") == saved.struck
  expect not_asked_yet(tab).has("page 2, panel 3") == not saved.is_asked
}

test "sparing all of a panel's cuts is saved in the form that older comics have" {
  tab = open_note()
  toggle_cuts(tab, ["just", "really", "very"])
  expect saved_comic(tab).pages[1].panels[2].speeches.map(speech => speech.struck) == [[-1], []]
}

test "a whole line can be cut, and stays in the script with no words" {
  set_time_limit(120s)
  tab = open_tab("/")
  tab.type("Title", " ")
  tab.click("Ask the writer for cuts")
  for number in 1..=14 {
    tab.click(css(".markup:last-child p:last-of-type button:nth-of-type({number})"))
  }

  lines = tab.value("Note").lines()
  expect lines[0] == "Lettering note" and lines[lines.size - 3].starts_with("- ODO: cut “I did try")
  expect lines[lines.size - 2..]
    == ["  That’s the whole line.", "That saves 17 words and brings it to 18%."]
  tab.click("Writer agreed: make the cuts")
  after = saved_comic(tab)
  expect after.speech(234)?.text == ""
  expect after.speech(233)?.text
    == "I felt the floor move. I am sure that I did. Why is the island *breathing*?"
  expect after.pages[0] == sample.story().pages[0]
}
