import json
import test_tabs { BrowserTab, css, open_tab }
import ./driving { lettered, saved_comic }
import ./rules/edits
import ./rules/sample

with test_tabs

fn open_note() -> BrowserTab {
  tab = open_tab("/")
  tab.click("Ask the writer for cuts")
  tab
}

test "the note names each cut, and copying it leaves the script alone" {
  tab = open_note()
  tab.click("Copy note")
  expect tab.copied() == """
    Lettering note for “The Night Light”

    2 panels have more dialogue than the art has room for. I’d like to keep the balloons to 35% of a panel without shrinking the type. Would these cuts work for you?

    Page 1, panel 4 (42 words, 39% of the panel)
    - ODO: cut “It is quite a lot of stairs, when you add them up.”
      It would read: “I have lit this lamp every single night for forty years. My mother lit it before me, and her father before her. And it has actually only gone out *once*.”
    That saves 12 words and brings it to 31%.

    Page 2, panel 3 (33 words, 39% of the panel)
    - WREN: cut “just” and “really very”
      It would read: “I felt the floor move. I am sure that I did. Why is the island *breathing*?”
    That saves 3 words and brings it to 35%.
    """
  tab.click("Close")
  expect tab.is_disabled("Undo")
}

test "striking and sparing words changes the note" {
  tab = open_note()
  for word in ["just", "really", "very", "single"] { tab.click(css(".markup button", text: word)) }
  expect tab.value("Note").contains("- ODO: cut “single” and “It is quite")
  expect tab.value("Note").ends_with("(33 words, 39% of the panel)\nCould you lose about 4 words?")
  expect tab.texts(css(".markup .over .percent")) == ["39%"]
}

test "making the cuts gives the figures that the note promised, and is one step to undo" {
  tab = open_note()
  tab.click("Writer agreed: make the cuts")
  expect tab.is_visible("Page 1, panel 4: 30 words, 31%")
    and tab.is_visible("Page 2, panel 3: 30 words, 35%")
  tab.click("Ask the writer for cuts")
  expect tab.has_text(css("dialog"), "There's nothing to ask for.")
  tab.press("escape")
  tab.click("Undo")
  expect tab.texts(css(".chart .over .percent")) == ["39%", "39%"] and tab.is_disabled("Undo")
}

test "cuts aren't made over what another tab has written meanwhile" {
  tab = open_note()
  open_tab("/").type("Words of line 1 of panel 4", "Once.")
  tab.click("Writer agreed: make the cuts")
  expect lettered(tab, 142) == "ONCE."
}

test "nor are they made or marked over a change that this tab hasn't yet heard of" {
  button = each("Writer agreed: make the cuts", css(".markup button", text: "single"))
  tab = open_note()
  var theirs = sample.story()
  edits.rewrite(edit theirs, 142, "Once.")
  theirs.pages.truncate(each(3, 1))
  tab.store(:local, "comic", json.encode(theirs), is_heard: false)
  tab.click(button)
  expect lettered(tab, 142) == "ONCE."
}

test "her own cuts wait for the writer's answer, unless the line is rewritten" {
  tab = open_note()
  tab.click(css(".markup button", text: "single"))
  asked = tab.value("Note")
  tab.reload()
  tab.click("Ask the writer for cuts")
  expect tab.value("Note") == asked and asked.contains("cut “single”")
  tab.click("Close")
  tab.paste("Words of line 1 of panel 4", " Ever.")
  tab.click("Ask the writer for cuts")
  expect not tab.value("Note").contains("cut “single”")
}

test "the cuts that are made are those in the note that was copied" {
  tab = open_note()
  tab.click("Copy note")
  tab.click("Close")
  tab.click("Page 2")
  tab.paste("Words of line 2 of panel 3", " Hold on tight.")
  tab.reload()
  tab.click("Ask the writer for cuts")
  tab.click("Writer agreed: make the cuts")
  (before, after) = (sample.story(), saved_comic(tab))
  expect after.speech(233)?.text
    == "I felt the floor move. I am sure that I did. Why is the island *breathing*?"
  expect after.speech(234)?.text == before.speech(234).map(it => "{it.text} Hold on tight.")
  stairs = " It is quite a lot of stairs, when you add them up."
  expect after.speech(142)?.text == before.speech(142).map(it => it.text.replace(stairs, ""))
}
