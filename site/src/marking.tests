import test_tabs { css, open_blank_tab }
import ./driving { choose, marked_lines, marked_tabs, saved_comic, tab_with }
import ./rules/comics { Comic }
import ./rules/sample

with test_tabs

fn marked_sample() -> Comic {
  var comic = sample.story()
  comic.pages[0].panels[1].speeches[1].is_revised = true
  comic.pages[2].panels[0].speeches[0].is_revised = true
  comic
}

test "revised lines and their pages' tabs are marked until the marks are cleared" {
  tab = tab_with(marked_sample())
  expect marked_lines(tab) == [124] and marked_tabs(tab) == ["Page 1", "Page 3"]
  choose(tab, "Clear revision marks")
  expect marked_lines(tab).is_empty() and marked_tabs(tab).is_empty()
  expect saved_comic(tab) == sample.story()
  tab.click("File")
  expect tab.is_disabled("Clear revision marks")
  tab.press("escape")
  tab.click("Undo")
  expect saved_comic(tab) == marked_sample() and tab.is_disabled("Undo")
}

test "a mark outlasts typing, and goes from the tab with the page's last marked line" {
  tab = tab_with(marked_sample())
  tab.type("Words of line 2 of panel 2", "Never.")
  expect marked_lines(tab) == [124]
  tab.click("Delete line 2 of panel 2")
  expect marked_tabs(tab) == ["Page 3"]
}

test "a comic that was saved before there were marks opens with none" {
  speech = `{"id":3,"speaker":"Ann","text":"Hi.","voice":"whisper","balloons":[{"first_word":0,"spot":{"across":100,"down":200},"breaks":[],"is_hand_stacked":false}],"tail":null,"struck":[0]}`
  tab = open_blank_tab()
  tab.store(
    :local,
    "comic",
    `{"title":"Old","pages":[{"id":1,"panels":[{"id":2,"speeches":[` + speech + `]}]}]}`,
  )
  tab.visit("/")
  expect tab.value("Title") == "Old" and tab.texts(css("#sheet .word")) == ["HI."]
  expect marked_lines(tab).is_empty() and marked_tabs(tab).is_empty()
}
