import test_tabs { css, open_tab }
import ./driving { carry, is_at, letter, offer_revision, point_to, saved_comic }
import ./rules/comics { Comic }

const short_panel = """
  PANEL 1. The kitchen.
  WREN: So nobody has needed the light since the year that I was *born*?
  ODO: I said no ships. I never said nobody. Will you have some tea?

  """

const long_line =
  "ODO: {"It is really a very long way up those stairs at my age. ".repeat(3)}Sit.\n"

test "a whole issue can be pasted, worked on and cut" with test_tabs {
  set_time_limit(120s)
  page = "PAGE 1\n{short_panel.repeat(5)}{long_line}PANEL 6\nGULL: Caw.\n"
  tab = open_tab("/")
  letter(tab, page.repeat(22))
  expect tab.count(css(".chart .bar")) == 132 and tab.count(css(".chart .over")) == 22
  tab.click(css("#bars-21 .panel-bar:last-child"))
  expect tab.bounding_box("Page 22").x < tab.bounding_box("Add a page").x
  tab.type("Words of line 1 of panel 6", "Caw, caw, caw, caw!")
  carry(tab, "GULL: Caw, caw, caw, caw!", 900, 1300)
  for step in 1..=20 { point_to(tab, 908 + 5 * step, 1308) }
  tab.pointer_up()
  expect is_at(tab, "GULL: Caw, caw, caw, caw!", 1000, 1300)
  tab.click("Ask the writer for cuts")
  expect tab.value("Note").contains("22 panels have")
  tab.click(css(".markup:first-child p:first-of-type button", text: "So"))
  expect tab.value("Note").contains("WREN: cut “So”")
  expect tab.bounding_box("Copy note").y < 770.0
}

// With no headings, it all lands in one panel.
test "a script that has no headings can be pasted, typed in and cut" with test_tabs {
  set_time_limit(240s)
  tab = open_tab("/")
  letter(tab, "WREN: So nobody needs it. It is really a very long way up.\n".repeat(150))
  tab.type("Words of line 1 of panel 1", "No.")
  tab.click("Ask the writer for cuts")
  expect tab.value("Note").contains("Page 1, panel 1 (1,789 words")
  expect tab.bounding_box("Copy note").y < 770.0
}

test "a whole issue can be revised" with test_tabs {
  set_time_limit(240s)
  pages = List.filled_by(22, at => "PAGE 1\n{short_panel.repeat(5)}PANEL 6\nGULL: Caw {at}.\n")
  tab = open_tab("/")
  letter(tab, pages.join(""))
  before = saved_comic(tab)
  offer_revision(tab, pages[1..].join("").replace("some tea", "*gin*"))
  tab.click("Change line 2 of page 21, panel 5")
  expect tab.texts(css(".counts")) == ["104 lines changed, 0 new, 11 removed"]
  expect tab.bounding_box("Take it in").y < 770.0
  tab.click("Take it in")
  expect saved_comic(tab).ids() == Comic { ..before, pages: before.pages[1..] }.ids()
}
