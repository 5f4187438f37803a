import test_tabs { css, open_tab, role }
import ./driving {
  answer, center_of, choose, file_field, letter, open_import, paste_script, script_field,
}

with test_tabs

test "a pasted script is lettered, and Undo brings back the comic before it" {
  tab = open_tab("/")
  tab.click("Page 3")
  open_import(tab)
  expect tab.is_disabled("Letter it")
  tab.paste(script_field, "PAGE 1\nPANEL 1\nA: One?\nB: *Two*.\nPANEL 2\nA: Three.")
  tab.press("escape")
  open_import(tab)
  expect tab.is_visible("Found 1 page, 2 panels and 3 lines of dialogue.")
  tab.click("Letter it")
  expect tab.texts(css("#sheet .word")) == ["ONE?", "TWO.", "THREE."]
  expect tab.texts(css("#headline")) == ["Page 1 reads cleanly"]
  tab.click("Undo")
  expect tab.is_visible(answer)
}

test "a downloaded copy opens with everything in place" {
  tab = open_tab("/")
  tab.press_in(answer, "shift+down")
  placed = center_of(tab, answer)
  choose(tab, "Download a copy")
  choose(tab, "Start a blank comic")
  tab.click("Replace")
  expect tab.count(css("#sheet .word")) == 0
  saved = tab.downloads()[0]
  tab.add_file(saved.name, "application/json", saved.body)
  open_import(tab)
  tab.type(file_field, "The Night Light.json")
  expect center_of(tab, answer) == placed
}

test "starting a blank comic doesn't destroy the one that she has edited" {
  tab = open_tab("/")
  tab.type("Title", "Mine")
  choose(tab, "Start a blank comic")
  tab.reload()
  expect tab.value("Title") == "Mine"
}

test "a damaged file is refused, and a text file is shown before it's lettered" {
  tab = open_tab("/")
  tab.add_file(
    "twins.json",
    "application/json",
    `{"title":"","pages":[{"id":1,"panels":[{"id":1}]}]}`,
  )
  tab.add_file("script.txt", "text/plain", "A: Hi.")
  open_import(tab)
  tab.type(file_field, "twins.json")
  expect tab.has_text(role(:alert), "That isn't")
  tab.type(file_field, "script.txt")
  expect tab.value(script_field) == "A: Hi."
  tab.click("Cancel")
  expect tab.is_disabled("Undo")
}

test "whichever panel is crowded, its flag names it on the proof and in the script" {
  crowded = each(1..=4)
  speech = "BO: {"It is a very long way up those stairs. ".repeat(12)}\n"
  panels = List.filled_by(4, at => "PANEL 9\n{if at + 1 == crowded { speech } else { "" }}")
  tab = open_tab("/")
  letter(tab, panels.join(""))
  detail = "Balloons fill {tab.texts(css(".chart .over .percent"))[0]} of panel {crowded}"
  expect tab.texts(css(".callout .detail")).last() == detail
  expect tab.texts(css(".snag")).last() == "Crowded panel. {detail}."
}

test "a pasted spread, long name and joint heading reach the right balloons and pages" {
  tab = open_tab("/")
  paste_script(tab, """
    PAGE 1, PANEL 1—Wide shot.
    1ST COP: Freeze!
    MAN IN THE HAT: Go *away*.
    PAGE 1, PANEL 2
    ANN: Look.
    PAGES 2–3
    BO: The city.
    PAGE 4
    ANN: Home.
    """)
  expect tab.is_visible("Found 4 pages, 5 panels and 5 lines of dialogue.")
  tab.click("Letter it")
  expect tab.value("What panel 1 shows") == "Wide shot."
  expect tab.is_visible("1ST COP: Freeze!") and tab.is_visible("MAN IN THE HAT: Go away.")
  expect tab.texts(css("#sheet tspan.bold")) == ["AWAY"]
  for at, words in ["FREEZE! GO AWAY. LOOK.", "THE CITY.", "", "HOME."] {
    tab.click("Page {at + 1}")
    expect tab.texts(css("#sheet .word")).join(" ") == words
  }
}

test "Ctrl+Z in the dialog undoes the typing there, and nothing behind it" {
  tab = open_tab("/")
  tab.type("Title", "Mine")
  open_import(tab)
  tab.type(script_field, "A")
  for _ in 0..3 { tab.press("ctrl+z") }
  expect tab.value(script_field) == ""
  tab.click("Cancel")
  expect tab.value("Title") == "Mine"
}

test "a file whose lines end as on an old Mac is read as it's shown" {
  tab = open_tab("/")
  tab.add_file("script.txt", "text/plain", "PAGE 1\rANN: Hi.\rPAGE 2\rBO: Yo.")
  open_import(tab)
  tab.type(file_field, "script.txt")
  expect tab.texts(css("dialog p[role=status]"))
    == ["Found 2 pages, 2 panels and 2 lines of dialogue."]
}

test "a file in UTF-16 is refused and leaves what was pasted, and one in UTF-8 replaces it" {
  var wide: List<u8> = [0xff, 0xfe]
  for byte in "ANN: Hi.".bytes { wide.put_le16(u16(byte)) }
  tab = open_tab("/")
  tab.add_file("utf-16.txt", "text/plain", wide)
  tab.add_file("utf-8.txt", "text/plain", "ANN: Hi.")
  paste_script(tab, "BO: Yo.")
  tab.type(file_field, "utf-16.txt")
  expect tab.texts(css("dialog .alert"))
    == ["That isn't a plain text script, or a comic that was downloaded here."]
  expect tab.value(script_field) == "BO: Yo."
  tab.type(file_field, "utf-8.txt")
  expect tab.count(css("dialog .alert")) == 0 and tab.value(script_field) == "ANN: Hi."
}
