import test_tabs { css, open_tab, role }
import ./driving { answer, center_of, is_at, lettered, number_of, point_to, saved_comic, snags }

with test_tabs

test "a page is built from nothing" {
  tab = open_tab("/")
  tab.click("Add a page")
  expect tab.texts(css("#headline")) == ["Page 4 has no dialogue yet"]
  tab.click("Add a line to panel 1")
  expect tab.is_focused("Speaker of line 1 of panel 1")
  tab.type("Speaker of line 1 of panel 1", "Seal")
  tab.press("enter")
  expect tab.is_focused("Words of line 1 of panel 1")
  tab.type("Words of line 1 of panel 1", "Ow.")
  tab.click("Add a face to panel 1")
  expect tab.texts(css("#headline")) == ["Page 4 reads cleanly"]
  expect center_of(tab, "Face of SEAL in panel 1") == (340, 1194)
  expect number_of(tab, "Tail of SEAL in panel 1", "cy") > 800
}

test "a click marks a face in a panel, but not in a gutter or after Escape" {
  tab = open_tab("/")
  tab.click("Mark faces")
  for (x, y) in [(520, 300), (640, 900), (400, 1450)] {
    if y == 1450 { tab.press("escape") }
    point_to(tab, x, y)
    tab.pointer_down()
    tab.pointer_up()
    expect tab.count(css("#sheet .head")) == 10
  }

  expect is_at(tab, "Face of SOMEONE in panel 1", 520, 300)
  expect tab.count(css(".grip.selected")) == 0
}

test "a face is resized, renamed and removed" {
  tab = open_tab("/")
  tab.focus("Face of ODO in panel 4")
  tab.type("Size", "30")
  expect number_of(tab, "Face of ODO in panel 4", "rx") == 30 and not snags(tab).has("Covered face")
  tab.type("Whose face", "Gull")
  expect tab.is_visible("Face of GULL in panel 4")
  tab.click("Remove face")
  expect tab.count(css("#sheet .head")) == 8
}

test "trying another layout loses no position" {
  tab = open_tab("/")
  before = center_of(tab, answer)
  tab.click("Belt layout")
  expect center_of(tab, answer).0 > 652
  tab.click("Establishing layout")
  expect center_of(tab, answer) == before
}

test "panels are moved, deleted and added, up to nine" {
  tab = open_tab("/")
  tab.click("Options for panel 2")
  tab.click("Move panel earlier")
  tab.click("Options for panel 3")
  tab.click("Delete panel")
  tab.click("Options for panel 1")
  tab.click("Add a panel after this")
  expect tab.texts(css(".word-count")) == ["12 words", "0 words", "26 words", "42 words", "7 words"]
  for _ in 0..4 { tab.click("Add a panel") }
  expect tab.count(css("#sheet .border")) == 9 and tab.is_disabled("Add a panel")
}

test "pages are moved and deleted, and Undo shows the one that comes back" {
  tab = open_tab("/")
  tab.click("Options for this page")
  tab.click("Move page later")
  expect tab.texts(css("#headline")) == ["Page 2 has 4 snags for a reader"]
  tab.click("Options for this page")
  tab.click("Delete page")
  expect tab.texts(role(:tab)) == ["Page 1", "Page 2"] and lettered(tab, 334) == "ZZZ…"
  tab.click("Page 1")
  tab.click("Undo")
  expect tab.is_visible(answer)
}

test "removing a face, a panel or a page leaves the rest as it was" {
  tab = open_tab("/")
  tab.press_in("Tail of WREN in panel 1", "down")
  var expected = saved_comic(tab)
  expect expected.speech(113)?.tail is not none

  tab.focus("Face of ODO in panel 4")
  tab.click("Remove face")
  expected.pages[0].panels[3].faces = []
  expect saved_comic(tab) == expected

  tab.click("Options for panel 5")
  tab.click("Delete panel")
  expected.pages[0].panels.truncate(4)
  expect saved_comic(tab) == expected

  tab.click("Page 3")
  tab.click("Options for this page")
  tab.click("Delete page")
  expected.pages.truncate(2)
  expect saved_comic(tab) == expected
}
