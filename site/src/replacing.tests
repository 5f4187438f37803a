import json
import test_tabs { BrowserTab, css, open_tab }
import ./driving {
  answer, choose, letter, open_copy, open_import, save_in_another_tab, saved_comic, script_field,
  tab_with,
}
import ./rules/comics { Comic }
import ./rules/manuscript
import ./rules/new_comic
import ./rules/sample

with test_tabs

const script = "PAGE 1\nANN: Hi."

// The ways in which another comic can take the place of the one that's open.
type Way = blank | sample | script | file

fn brought_by(way: Way) -> Comic {
  match way {
    :blank => comics.blank()
    :sample => sample.story()
    :script => new_comic.from_script(manuscript.parse(script))
    :file => Comic { ..comics.blank(), title: "Theirs" }
  }
}

fn bring(tab: BrowserTab, way: Way) {
  match way {
    :blank => choose(tab, "Start a blank comic")
    :sample => choose(tab, "Open the sample story")
    :file => open_copy(tab, json.encode(brought_by(way)))
    :script => {
      // This goes a key at a time, where `letter` would paste.
      open_import(tab)
      tab.type(script_field, script)
      tab.click("Letter it")
    }
  }
}

test "no way of bringing in a comic replaces her work until she says so" {
  set_time_limit(120s)
  (origin, way) = (Way.all[each(0..4)], Way.all[each(0..4)])
  is_touched = each(false, true)
  var going = brought_by(origin)
  if is_touched { going.pages[0].panels[0].description = "Mine." }
  tab = tab_with(going)
  bring(tab, way)
  if is_touched or (origin is :script | :file and origin != way) {
    expect saved_comic(tab) == going
    tab.click("Replace")
  }

  expect saved_comic(tab) == brought_by(way) and tab.count(css("dialog")) == 0
  if going != brought_by(way) { tab.click("Undo") }
  expect saved_comic(tab) == going
}

fn question(tab: BrowserTab) -> List<Text> { tab.texts(css("dialog h2")) }

test "she can cancel, or download a copy and open it again later" {
  set_time_limit(120s)
  tab = open_tab("/")
  tab.press_in(answer, "down")
  nudged = saved_comic(tab)
  bring(tab, :script)
  expect question(tab) == ["Replace “The Night Light”?"]
  if each(true, false) { tab.click("Cancel") } else { tab.press("escape") }
  expect saved_comic(tab) == nudged and tab.value(script_field) == script
  tab.click("Letter it")
  tab.click("Download a copy")
  expect saved_comic(tab) == nudged
  tab.click("Replace")
  tab.reload()
  expect tab.is_visible("ANN: Hi.")
  open_copy(tab, tab.downloads()[0].body)
  expect question(tab) == ["Replace “Untitled”?"]
  tab.click("Replace")
  expect saved_comic(tab) == nudged and nudged != sample.story()
}

test "a first visit has nothing to ask about" {
  tab = open_tab("/")
  for way in [Way.blank, :sample] {
    bring(tab, way)
    expect question(tab).is_empty() and saved_comic(tab) == brought_by(way)
  }
}

test "the question follows what another tab saves while it's open" {
  tab = tab_with(Comic { ..sample.story(), title: "Mine" })
  bring(tab, :blank)
  newer = Comic { ..sample.story(), title: "Newer" }
  is_heard = each(true, false)
  save_in_another_tab(tab, newer, is_heard: is_heard)
  if not is_heard { tab.click("Replace") }
  expect saved_comic(tab) == newer and question(tab) == ["Replace “Newer”?"]
  tab.click("Replace")
  expect saved_comic(tab) == comics.blank()
}

test "the question leaves the focus on the File menu, and a lettered script is cleared" {
  set_time_limit(120s)
  tab = tab_with(Comic { ..sample.story(), title: "Mine" })
  bring(tab, each(Way.blank, Way.script))
  expect tab.is_focused("Cancel") and not tab.overflows_horizontally(css("dialog"))
  tab.click("Replace")
  expect tab.is_focused("File")
  open_import(tab)
  expect tab.value(script_field) == ""
}

// A page test is given a file whatever its name is, so test/browser_downloads.py saves real ones.
test "a copy is named by the title's first 50 characters, and has the whole title inside" {
  set_time_limit(120s)
  (sign, count) = each(("A", 245), ("灯", 100))
  title = sign.repeat(count)
  tab = open_tab("/")
  choose(tab, "Download a copy")
  letter(tab, "{title}\nPAGE 1\nPANEL 1\nANN: Hi.")
  hers = saved_comic(tab)
  choose(tab, "Download a copy")
  bring(tab, :blank)
  tab.click("Download a copy")
  name = "{sign.repeat(50)}.json"
  expect tab.downloads().map(file => file.name) == ["The Night Light.json", name, name]
  tab.click("Replace")
  tab.reload()
  open_copy(tab, tab.downloads()[2].body)
  expect saved_comic(tab) == hers and tab.value("Title") == title
}

test "a copy whose title is only dots is named Untitled, and keeps its title inside" {
  tab = open_tab("/")
  tab.type("Title", "...")
  choose(tab, "Download a copy")
  [file] = tab.downloads() else panic("there's one download")
  expect file.name == "Untitled.json" and json.decode<Comic>(file.body).title == "..."
}
