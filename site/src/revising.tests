import json
import test_tabs { BrowserTab, css, open_tab, role }
import ./driving { answer, expect_shown, marked_lines, marked_tabs, saved_comic, snags, tab_with }
import ./rules/comics { Comic }
import ./rules/drafts { kitchen, sample_with, script_of }
import ./rules/flags
import ./rules/layouts { Spot }
import ./rules/lettering
import ./rules/sample
import ./rules/speeches { Voice }

with test_tabs

const field = "Revised script"

fn open_dialog(tab: BrowserTab) {
  tab.click("File")
  tab.click("Take in a revised script…")
}

fn offer(tab: BrowserTab, script: Str) {
  open_dialog(tab)
  tab.paste(field, script)
}

fn summary(tab: BrowserTab) -> List<Text> { tab.texts(css(".summary p")) }

fn take_in(tab: BrowserTab) -> Comic {
  tab.click("Take it in")
  expect tab.count(css("dialog")) == 0
  expect_shown(tab, saved_comic(tab))
  saved_comic(tab)
}

fn copy_note(tab: BrowserTab) {
  tab.click("Ask the writer for cuts")
  tab.click("Copy note")
  tab.click("Close")
}

fn balloon_spots(comic: Comic) -> List<Spot> {
  comic.speeches().flat_map(speech => speech.balloons.map(balloon => balloon.spot))
}

fn faces_in(comic: Comic) -> List<comics.Face> {
  comic.pages.flat_map(page => page.panels.flat_map(panel => panel.faces))
}

test "a script that says what she has would change nothing" {
  tab = open_tab("/")
  tab.press_in(answer, "down")
  tab.click(css(".shape:first-child"))
  tab.press_in("Tail of ODO in panel 2", "left")
  copy_note(tab)
  staged = saved_comic(tab).speech(124) else panic("it's in the sample")
  expect staged.tail is not none and staged.balloons[0].is_hand_stacked
  offer(tab, sample_with([("*lighthouse*", "**lighthouse**")]))
  expect summary(tab) == [
    "0 lines changed, 0 new, 0 removed",
    "Nothing would change, since the script says what you already have.",
  ]
  expect tab.is_disabled("Take it in")
}

const cut_script = [
  ("a long row for nothing. Mind the third", "a very long row for nothing. Mind the fourth"),
  (" It is quite a lot of stairs, when you add them up.", ""),
]

test "reworded lines keep their balloons, and one Undo brings back the comic from before" {
  tab = open_tab("/")
  copy_note(tab)
  before = saved_comic(tab)
  offer(tab, sample_with(cut_script))
  expect summary(tab) == ["2 lines changed, 0 new, 0 removed"]
  after = take_in(tab)
  expect balloon_spots(after) == balloon_spots(before) and balloon_spots(after).size == 24
  expect faces_in(after) == faces_in(before) and faces_in(after).size == 20
  expect tab.is_visible("ODO: Mind the fourth step. It's a seal.")
  expect after.speech(233) == before.speech(233) and after.speech(233)?.struck?.size == 3
  expect after.speech(142)?.struck is none
  expect marked_lines(tab) == [114, 142] and marked_tabs(tab) == ["Page 1"]
  tab.click("Undo")
  expect saved_comic(tab) == before and marked_lines(tab).is_empty() and marked_tabs(tab).is_empty()
}

test "a page comes and a panel goes, and the rest keep all that they had" {
  tab = open_tab("/")
  tab.click("Page 3")
  offer(tab, sample_with([
    (kitchen, ""),
    ("PAGE 1\n", "PAGE 1\nPANEL 1. Open sea.\nCAPTION: Tuesday.\nPAGE 2\n"),
  ]))
  expect summary(tab) == ["0 lines changed, 1 new, 2 removed", "2 faces would go."]
  (before, after) = (sample.story().pages, take_in(tab).pages)
  expect after[1].panels == before[0].panels.filter(panel => panel.id != 130)
  expect after[2..] == before[1..]
  expect tab.texts(css("#sheet .word")) == ["TUESDAY."] and marked_tabs(tab) == ["Page 1"]
}

const asked = "WREN: When did a ship last come by?\n"
const answered = "ODO: Nineteen eighty-six. It was *lost*.\n"

test "swapped lines stay put, and a new line finds room" {
  tab = open_tab("/")
  offer(tab, sample_with([
    (asked + answered, answered + asked),
    ("I said no *ships*. Tea?", "Biscuit?\nWREN: Please."),
  ]))
  expect summary(tab) == ["1 line changed, 1 new, 0 removed"]
  (before, after) = (sample.story().pages[0], take_in(tab).pages[0])
  expect after.panels[1].speeches == before.panels[1].speeches.reversed()
  expect not snags(tab).has("Answer before question")
  said = after.panels[2].speeches
  expect said.map(speech => speech.text)[1..] == ["Biscuit?", "Please."]
  expect said[1].balloons[0].spot == before.panels[2].speeches[1].balloons[0].spot
  expect flags.find(lettering.letter_page(after)[2], 3)
    .all(flag => flag.problem is not :overlap | :covered_face)
  expect marked_lines(tab) == [134, said[2].id]
}

const recast = [("WREN: And what", "WREN (thought): And what"), ("ODO: *She*", "GANNET: *She*")]

test "a new voice keeps an aimed tail, and a new speaker loses it" {
  tab = open_tab("/")
  for name in ["WREN", "ODO"] { tab.press_in("Tail of {name} in panel 5", "left") }
  before = saved_comic(tab)
  expect before.speech(153)?.tail is not none and before.speech(154)?.tail is not none
  offer(tab, sample_with(recast))
  expect summary(tab) == ["2 lines changed, 0 new, 0 removed"]
  after = take_in(tab)
  expect balloon_spots(after) == balloon_spots(before)
  expect after.pages[0].panels[4].speeches.map(it => (it.voice, it.tail))
    == [(Voice.thought, before.speech(153)?.tail), (Voice.spoken, none)]
}

fn second_page_script() -> Text {
  var page = sample.story().pages[1]
  page.panels[0].speeches.truncate(2)
  script_of(Comic { title: "", pages: [page] }).replace("PAGE 1", "PAGE 2")
}

test "one page can be revised alone, but not with a script of several" {
  tab = open_tab("/")
  tab.click("Page 2")
  offer(tab, second_page_script())
  expect tab.is_checked("Whole comic")
  expect summary(tab) == ["0 lines changed, 0 new, 15 removed", "14 faces would go."]
  tab.click("This page only")
  expect summary(tab) == ["0 lines changed, 0 new, 1 removed"]
  var expected = sample.story()
  expected.remove_speech(215)
  expect take_in(tab) == expected and tab.has_text(css("#headline"), "Page 2")

  offer(tab, sample_with([]))
  expect tab.value(field) == sample_with([]) and tab.is_enabled("Take it in")
  tab.click("This page only")
  expect summary(tab) == ["This script has 3 pages. Paste just one, or choose “Whole comic”."]
  expect tab.is_disabled("Take it in")
}

test "identical lines are paired first, and a rewritten panel by its position" {
  tab = open_tab("/")
  tab.click("File")
  tab.click("Paste a script or open a file…")
  tab.paste(
    "Script to letter",
    "PAGE 1\nPANEL 1\nANN: No.\nBO: No.\nANN: No!\nPANEL 2. The road.\nBO: Keep walking.",
  )
  tab.click("Letter it")
  tab.click("Add a face to panel 2")
  before = saved_comic(tab).pages[0].panels
  offer(tab, "PAGE 1\nPANEL 1\nBO: No.\nANN: No!\nPANEL 2. A cliff.\nCY: Jump.")
  expect summary(tab) == ["0 lines changed, 1 new, 2 removed"]
  after = take_in(tab).pages[0].panels
  expect after[0].speeches == before[0].speeches[1..]
  expect after[1].faces == before[1].faces and after[1].faces.size == 1
  expect after[1].description == "A cliff."
  expect after[1].speeches.map(it => "{it.speaker}: {it.text}") == ["CY: Jump."]
}

test "a text file is previewed, and what isn't a script is refused" {
  tab = open_tab("/")
  tab.add_file("copy.txt", "text/plain", json.encode(sample.story()))
  tab.add_file("photo.txt", "text/plain", [0xff, 0xd8, 0xff])
  tab.add_file("draft.txt", "text/plain", sample_with([("Tea?", "Gin?")]).replace("\n", "\r\n"))
  open_dialog(tab)
  tab.type("Open a text file", each("copy.txt", "photo.txt"))
  expect tab.has_text(role(:alert), "That isn't a plain text script.")
  expect summary(tab) == ["There's no dialogue yet. Start each line with a name and a colon."]
  expect tab.is_disabled("Take it in")
  tab.type("Open a text file", "draft.txt")
  expect summary(tab) == ["1 line changed, 0 new, 0 removed"]
    and tab.count(css("dialog .alert")) == 0
}

test "nothing is taken in over another tab's change until the preview has shown it" {
  tab = tab_with(sample.story())
  offer(tab, sample_with([("Tea?", "Gin?")]))
  var theirs = sample.story()
  theirs.pages[2].panels[0].speeches[0].text = "It's lit!"
  is_heard = each(true, false)
  tab.store(:local, "comic", json.encode(theirs), is_heard: is_heard)
  if not is_heard { tab.click("Take it in") }
  expect saved_comic(tab) == theirs and summary(tab) == ["2 lines changed, 0 new, 0 removed"]
  expect take_in(tab).speeches().count(speech => speech.is_revised) == 2
}
