// test/browser_undo.py tries every field behind every dialog, and the browser's menu too.
import test_tabs { css, open_tab }
import ./driving { offer_revision, revision_field, saved_comic, toggle_cuts }

with test_tabs

test "Ctrl+Z in the dialog for a revision leaves her fixed cuts" {
  set_time_limit(120s)
  tab = open_tab("/")
  tab.click("Page 2")
  tab.paste("Words of line 2 of panel 3", " Sorry.")
  tab.click("Ask the writer for cuts")
  toggle_cuts(tab, ["strictly", "speaking,"])
  tab.click("Copy note")
  tab.click("Close")
  asked = saved_comic(tab)
  offer_revision(tab, "x")
  for _ in 0..2 { tab.press("ctrl+z") }
  expect tab.value(revision_field) == "" and saved_comic(tab) == asked
  tab.click("Cancel")
  tab.reload()
  tab.click("Ask the writer for cuts")
  tab.click("Writer agreed: make the cuts")
  expect saved_comic(tab).speech(234)?.text
    == "I did try to tell you about this. It's not, an *island*. Sorry."
  expect saved_comic(tab).speech(233)?.text
    == "I just felt the floor move. Why is the island *breathing*?"
}

test "Ctrl+Z in the note spares no word, and undoes the last strike once the note is closed" {
  set_time_limit(120s)
  tab = open_tab("/")
  tab.paste("Words of line 1 of panel 4", " Ever.")
  tab.click("Ask the writer for cuts")
  toggle_cuts(tab, ["every", "single", "night"])

  // Measuring moves the test to Chromium, since the simulated browser has no Undo of its own.
  expect tab.bounding_box(css("dialog")).width > 0.0
  tab.press("ctrl+z")
  expect tab.value("Note").contains("- ODO: cut “every single night” and ")
  expect tab.count(css(".markup:first-child .badge")) == 0
  tab.click("Close")
  tab.press("ctrl+z")
  tab.click("Ask the writer for cuts")
  expect tab.value("Note").contains("- ODO: cut “every single” and ")
}
