import test_tabs { BrowserTab, css, open_blank_tab, open_tab, role, wait }
import ./driving {
  choose, copy_note, drag, duplicate, expect_shown, is_at, lettered, marked_lines, marked_tabs,
  not_asked_yet, number_of, offer_revision, saved_comic,
}
import ./rules/comics { Panel }
import ./rules/drafts { sample_with }
import ./rules/sample

with test_tabs

// A panel of the first page, as it's saved.
fn saved_panel(tab: BrowserTab, number: Int) -> Panel {
  saved_comic(tab).pages[0].panels[number - 1]
}

fn layout_of(tab: BrowserTab) -> Text { tab.name_of(css(".layout[aria-pressed=true]")) }

// Where each face, outline, tail and word of a panel is within its frame, and how large. This is
// for the first two panels, and expects each to have two faces and two lines.
fn drawn_in(tab: BrowserTab, number: Int) -> List<Text> {
  frame = tab.bounding_boxes(css("#sheet .border"))[number - 1]
  var shapes = copy tab.bounding_boxes(css("#sheet .head"))[2 * number - 2..2 * number]
  for turn, speech in saved_panel(tab, number).speeches {
    outlines = "#sheet :nth-child({2 * number - 1 + turn} of .speech) .fill *"
    shapes.extend(tab.bounding_boxes(css("{outlines}, #sheet [data-speech='{speech.id}'] path")))
  }

  shapes.map(shape => {
    [shape.x - frame.x, shape.y - frame.y, shape.width, shape.height]
      .map(length => length.to_fixed(1))
      .join(" ")
  })
}

test "a copy comes straight after its panel, and the layout, the thread and the bars follow" {
  tab = open_tab("/")
  tab.click("Options for panel 5")
  expect tab.texts(role(:menuitem))[..2] == ["Add a panel after this", "Duplicate panel"]
  tab.click("Duplicate panel")
  expect tab.count(css("#sheet .border")) == 6 and layout_of(tab) == "Six grid layout"
  expect tab.is_visible("Face of WREN in panel 6") and tab.is_visible("Face of ODO in panel 6")
  [asked, whispered] = saved_panel(tab, 6).speeches else panic("it has two lines")
  expect lettered(tab, asked.id) == "AND WHAT HAPPENED THEN?"
  expect lettered(tab, whispered.id) == "SHE WOKE UP."
  expect tab.texts(css("#sheet [data-speech='{whispered.id}'] tspan.bold")) == ["SHE"]
  expect tab.value("Speaker of line 1 of panel 6") == "Wren"
  expect tab.value("Speaker of line 2 of panel 6") == "Odo"
  expect tab.value("Voice of line 2 of panel 6") == "whisper"
  expect tab.texts(css("#bars-0 .percent"))[4..] == ["12%", "12%"]
  expect tab.texts(css(".pin")).join(" ") == "1 2 3 4 5 6 7 8 9 10 11 12"
  expect tab.is_focused("What panel 6 shows")
  expect tab.value("What panel 6 shows") == "Close on them both, looking out to sea."
  expect saved_comic(tab).pages[1..] == sample.story().pages[1..]
  expect saved_comic(tab).pages[0].panels[..5] == sample.story().pages[0].panels
  expect_shown(tab, saved_comic(tab))
}

test "a copy looks the same as its panel, with her line breaks, tails and faces" {
  set_time_limit(120s)
  tab = open_tab("/")
  tab.focus("Words of line 1 of panel 1")
  tab.click(css(".shape:last-child"))
  tab.press_in("Tail of ODO in panel 1", "shift+left")
  tab.focus("Face of ODO in panel 1")
  tab.type("Size", "90")
  [wren, odo] = saved_panel(tab, 1).speeches else panic("it has two lines")
  expect wren.balloons[0].breaks != sample.story().speeches()[0].balloons[0].breaks
  expect odo.tail is not none
  duplicate(tab, 1)

  // That's two faces, three ovals, a link and two tails, as well as the words' strokes.
  strokes = tab.count(css("#sheet :is([data-speech='113'], [data-speech='114']) path"))
  expect drawn_in(tab, 1).size == 8 + strokes and drawn_in(tab, 2) == drawn_in(tab, 1)
  expect number_of(tab, "Face of ODO in panel 2", "rx") == 90
  expect tab.count(role(:button, "ODO: Mind the third step. It's a seal.")) == 2
  expect tab.value("What panel 3 shows") == "The spiral stairs. Odo leads."
}

test "a panel and its copy are separate, and the copy outlasts the panel and a reload" {
  set_time_limit(120s)
  tab = open_tab("/")
  duplicate(tab, 3)
  for number in [3, 4] {
    expect tab.texts(css("#panel-{saved_panel(tab, number).id} .snag strong")) == ["Crossed tails."]
  }

  tab.type("Words of line 2 of panel 4", "Biscuit?")
  drag(tab, "Face of ODO in panel 4", 900, 900)
  tab.click("Delete line 1 of panel 4")
  expect is_at(tab, "Face of ODO in panel 4", 900, 900)
  expect saved_panel(tab, 3) == sample.story().pages[0].panels[2]
  left = saved_panel(tab, 4)
  tab.click("Options for panel 3")
  tab.click("Delete panel")
  tab.reload()
  expect saved_panel(tab, 3) == left and saved_comic(tab).pages[0].panels.size == 5
  expect left.speeches.map(it => "{it.speaker}: {it.text}") == ["Odo: Biscuit?"]
  expect left.faces.map(face => face.name) == ["Odo", "Wren"]
  expect_shown(tab, saved_comic(tab))
}

test "duplicating is one step to undo" {
  tab = open_tab("/")
  duplicate(tab, 2)
  with_copy = saved_comic(tab)
  tab.click("Undo")
  expect saved_comic(tab) == sample.story() and tab.is_disabled("Undo")
  expect layout_of(tab) == "Establishing layout"
  tab.click("Redo")
  expect saved_comic(tab) == with_copy and with_copy.pages[0].panels.size == 6
  expect_shown(tab, with_copy)
}

test "no panel can be duplicated on a page that has nine" {
  set_time_limit(120s)
  tab = open_tab("/")
  for _ in 0..4 { duplicate(tab, 5) }
  expect tab.count(css("#sheet .border")) == 9
  for number in 1..=9 {
    tab.click("Options for panel {number}")
    expect tab.is_disabled("Duplicate panel")
    tab.press("escape")
  }

  tab.click("Page 2")
  tab.click("Options for panel 1")
  expect tab.is_enabled("Duplicate panel")
}

test "a blank panel is duplicated by keyboard, and what's typed next describes only the copy" {
  tab = open_tab("/")
  choose(tab, "Start a blank comic")
  tab.focus("Title")
  for _ in 0..3 { tab.press("tab") }
  expect tab.is_focused("Options for panel 1")
  pick = each("enter", "space")
  for key in [pick, "down", pick] { tab.press(key) }
  expect saved_comic(tab).pages[0].panels == [Panel { id: 2 }, Panel { id: 3 }]
  for key in ["shift+t", "h", "e", "space", "s", "a", "m", "e", "."] { tab.press(key) }
  expect (tab.value("What panel 1 shows"), tab.value("What panel 2 shows")) == ("", "The same.")
}

test "a copy has its panel's revision marks, and they're cleared together" {
  tab = open_tab("/")
  offer_revision(tab, sample_with([("GANNET: Zzz…", "GANNET: Zzz… zzz…")]))
  tab.click("Take it in")
  duplicate(tab, 3)
  [_, gannet] = saved_comic(tab).pages[2].panels[3].speeches else panic("it has two lines")
  expect marked_lines(tab) == [334, gannet.id] and gannet.text == "Zzz… zzz…"
  choose(tab, "Clear revision marks")
  expect marked_lines(tab).is_empty() and marked_tabs(tab).is_empty()
}

test "the writer hasn't been asked about a copy" {
  set_time_limit(120s)
  tab = open_tab("/")
  copy_note(tab)
  duplicate(tab, 4)
  tab.click("Ask the writer for cuts")
  expect not_asked_yet(tab) == ["page 1, panel 5"]
}

fn is_in_sight(tab: BrowserTab, target: Str) -> Bool {
  (field, script) = (tab.bounding_box(target), tab.bounding_box(css(".script")))
  script.y <= field.y and field.y + field.height <= script.y + script.height
}

// A selected line also asks to be in sight, and the copy's description has to win.
test "on a phone, the copy's description is scrolled into sight" {
  set_time_limit(120s)
  tab = open_blank_tab()
  tab.add_touch_screen()
  tab.resize(390, 700)
  tab.visit("/")
  tab.focus(each("Words of line 1 of panel 1", "Words of line 2 of panel 5"))
  tab.tap("Options for panel 3")
  tab.tap("Duplicate panel")
  wait(1s)
  expect tab.is_focused("What panel 4 shows") and is_in_sight(tab, "What panel 4 shows")
  expect tab.bounding_box("What panel 4 shows").y < 670.0
  expect not tab.overflows_horizontally(css("html"))
}

test "a copy's description that would be cut by the window's edge is shown whole" {
  tab = open_tab("/")
  tab.resize(1280, 500)
  duplicate(tab, 1)
  wait(1s)
  expect is_in_sight(tab, "What panel 2 shows")
}
