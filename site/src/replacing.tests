import json
import test_tabs { BrowserTab, css, open_blank_tab, open_tab }
import ./driving { saved_comic }
import ./rules/comics { Comic }
import ./rules/manuscript
import ./rules/sample

with test_tabs

const script = "PAGE 1\nANN: Hi."

// The ways in which another comic can take the place of the one that's open.
type Way = blank | sample | script | file

fn brought_by(way: Way) -> Comic {
  match way {
    :blank => comics.blank()
    :sample => sample.story()
    :script => manuscript.parse(script).to_comic()
    :file => Comic { ..comics.blank(), title: "Theirs" }
  }
}

fn open_copy(tab: BrowserTab, contents: [u8]) {
  tab.add_file("copy.json", "application/json", contents)
  tab.click("File")
  tab.click("Paste a script or open a file…")
  tab.type("Open a text file or a downloaded copy", "copy.json")
}

fn bring(tab: BrowserTab, way: Way) {
  if way == :file { return open_copy(tab, json.encode(brought_by(way))) }
  tab.click("File")
  match way {
    :blank => tab.click("Start a blank comic")
    :sample => tab.click("Open the sample story")
    else => {
      tab.click("Paste a script or open a file…")
      tab.type("Script to letter", script)
      tab.click("Letter it")
    }
  }
}

fn tab_with(comic: Comic) -> BrowserTab {
  tab = open_blank_tab()
  tab.store(:local, "comic", json.encode(comic))
  tab.visit("/")
  tab
}

test "no way of bringing in a comic replaces her work until she says so" {
  set_time_limit(120s)
  (origin, way) = (Way.all[each(0..4)], Way.all[each(0..4)])
  is_touched = each(false, true)
  var going = brought_by(origin)
  if is_touched { going.pages[0].panels[0].description = "Mine." }
  tab = tab_with(going)
  bring(tab, way)
  if is_touched or (origin is :script | :file and origin != way) {
    expect saved_comic(tab) == going
    tab.click("Replace")
  }

  expect saved_comic(tab) == brought_by(way) and tab.count(css("dialog")) == 0
  if going != brought_by(way) { tab.click("Undo") }
  expect saved_comic(tab) == going
}
