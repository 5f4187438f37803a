import test_tabs { BrowserTab, open_blank_tab, open_tab, role }
import ./driving { answer, center_of, question, save_in_another_tab, saved_comic }
import ./rules/sample
import ./rules/structure

with test_tabs

test "work outlasts a reload" {
  tab = open_tab("/")
  (x, y) = center_of(tab, answer)
  tab.press_in(answer, "down")
  tab.reload()
  expect center_of(tab, answer) == (x, y + 4)
}

test "two tabs share a comic, and neither can undo over the other's work" {
  (first, second) = (open_tab("/"), open_tab("/"))
  (answer_y, question_y) = (center_of(first, answer).1, center_of(first, question).1)
  first.press_in(answer, "down")
  second.press_in(question, "up")
  for tab in [first, second] {
    expect (center_of(tab, answer).1, center_of(tab, question).1) == (answer_y + 4, question_y - 4)
  }

  expect first.is_disabled("Undo") and second.is_enabled("Undo")
}

test "a damaged save is reported" {
  tab = open_blank_tab()
  tab.store(:local, "comic", `{"title": "Lost", "pages": []}`)
  tab.visit("/")
  expect tab.has_text(role(:alert), "couldn't be read") and tab.is_visible(answer)
}

test "work goes on when storage is full, with a warning" {
  tab = open_tab("/")
  (x, y) = center_of(tab, answer)
  tab.set_storage_full(true)
  tab.press_in(answer, "down")
  tab.press("down")
  expect center_of(tab, answer) == (x, y + 8) and tab.has_text(role(:alert), "save")
}

test "the title and a panel's description are saved" {
  tab = open_tab("/")
  tab.type("Title", "Low Tide")
  tab.type("What panel 2 shows", "A ladder.")
  tab.reload()
  expect (tab.value("Title"), tab.value("What panel 2 shows")) == ("Low Tide", "A ladder.")
}

test "the comic outlasts a line that's added in a tab that has missed a change" {
  tab = open_tab("/")
  var theirs = sample.story()
  structure.add_page(edit theirs)
  save_in_another_tab(tab, theirs, is_heard: false)
  tab.click("Add a line to panel 1")
  tab.reload()
  expect tab.count(role(:tab)) == 4
}

test "a tab that has missed a change doesn't delete a page that it isn't showing" {
  tab = open_tab("/")
  var theirs = sample.story()
  theirs.pages.swap(0, 1)
  save_in_another_tab(tab, theirs, is_heard: false)
  tab.click("Options for this page")
  tab.click("Delete page")
  expect saved_comic(tab).pages.map(page => page.id).has(200)
}

// `first` is clicked to reach the control.
table Control   | first: Str?             | target: Str {
  add_page      | none                    | "Add a page"
  move_page     | "Options for this page" | "Move page later"
  delete_page   | "Options for this page" | "Delete page"
  change_layout | none                    | "Belt layout"
  add_panel     | none                    | "Add a panel"
  copy_panel    | "Options for panel 1"   | "Duplicate panel"
  move_panel    | "Options for panel 1"   | "Move panel later"
  delete_panel  | "Options for panel 1"   | "Delete panel"
  describe      | none                    | "What panel 1 shows"
  add_line      | none                    | "Add a line to panel 1"
  write         | none                    | "Words of line 1 of panel 2"
  delete_line   | none                    | "Delete line 1 of panel 1"
  split         | answer                  | "Split after word 3, It"
  nudge         | none                    | answer
  add_face      | none                    | "Add a face to panel 1"
  retitle       | none                    | "Title"
  start_afresh  | "File"                  | "Start a blank comic"
}

fn operate(tab: BrowserTab, control: Control) {
  if control.first is some(first) { tab.click(first) }
  match control {
    :describe | :write | :retitle => tab.press_in(control.target, "x")
    :nudge => tab.press_in(control.target, "down")
    else => tab.click(control.target)
  }

  if tab.is_visible("Replace") { tab.click("Replace") }
}

test "a control only changes a comic that its tab has shown" {
  set_time_limit(120s)
  control = Control.all[each(0..Control.all.size)]
  tab = open_tab("/")
  var theirs = sample.story()
  theirs.title = "Theirs"
  save_in_another_tab(tab, theirs, is_heard: false)
  operate(tab, control)
  expect saved_comic(tab) == theirs
  expect tab.value("Title") == "Theirs" and tab.screen().contains("Another tab had changed")
  expect tab.value(Control.write.target) == "When did a ship last come by?"
  operate(tab, control)
  expect saved_comic(tab) != theirs
}

test "a comic that has the highest id outlasts a new line" {
  tab = open_blank_tab()
  tab.store(:local, "comic", `{"title":"Mine","pages":[{"id":0,"panels":[{"id":4294967295}]}]}`)
  tab.visit("/")
  tab.click("Add a line to panel 1")
  tab.reload()
  expect tab.value("Title") == "Mine" and tab.is_visible("Words of line 1 of panel 1")
}
