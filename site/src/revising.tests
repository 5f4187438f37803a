import json
import test_tabs { BrowserTab, css, open_tab, role }
import ./driving {
  answer, choose, copy_note, expect_shown, letter, marked_lines, marked_tabs, offer_revision,
  open_revision, revision_field, save_in_another_tab, saved_comic, snags, tab_with,
}
import ./rules/comics { Comic }
import ./rules/drafts { kitchen, sample_with, script_of }
import ./rules/flags
import ./rules/lettering
import ./rules/sample
import ./rules/speeches { Voice }
import ./rules/staging { balloon_spots }

with test_tabs

fn summary(tab: BrowserTab) -> List<Text> { tab.texts(css(".summary p")) }

// The preview's headings, notes and lines, in order.
fn listed(tab: BrowserTab) -> List<Text> {
  tab.texts(css(".preview :is(h3, h4, .description, .words, .note)"))
}

fn marked(tab: BrowserTab) -> (List<Text>, List<Text>) {
  (tab.texts(css(".preview del")), tab.texts(css(".preview ins")))
}

fn take_in(tab: BrowserTab) -> Comic {
  tab.click("Take it in")
  expect tab.count(css("dialog")) == 0
  expect_shown(tab, saved_comic(tab))
  saved_comic(tab)
}

fn faces_in(comic: Comic) -> List<comics.Face> {
  comic.pages.flat_map(page => page.panels.flat_map(panel => panel.faces))
}

test "a script that says what she has would change nothing" {
  tab = open_tab("/")
  tab.press_in(answer, "down")
  tab.click(css(".shape:first-child"))
  tab.press_in("Tail of ODO in panel 2", "left")
  copy_note(tab)
  staged = saved_comic(tab).speech(124) else panic("it's in the sample")
  expect staged.tail is not none and staged.balloons[0].is_hand_stacked
  offer_revision(tab, sample_with([("*lighthouse*", "**lighthouse**")]))
  expect summary(tab) == [
    "0 lines changed, 0 new, 0 removed",
    "Nothing would change, since the script says what you already have.",
  ]
  expect tab.is_disabled("Take it in") and listed(tab).is_empty()
}

const cut_script = [
  ("a long row for nothing. Mind the third", "a very long row for nothing. Mind the fourth"),
  (" It is quite a lot of stairs, when you add them up.", ""),
]

test "reworded lines keep their balloons, and one Undo brings back the comic from before" {
  tab = open_tab("/")
  copy_note(tab)
  before = saved_comic(tab)
  offer_revision(tab, sample_with(cut_script))
  expect summary(tab) == ["2 lines changed, 0 new, 0 removed"]
  expect marked(tab)
    == (["third", "It is quite a lot of stairs, when you add them up."], ["very", "fourth"])
  expect tab.texts(css(".panel:last-child .note"))
    == ["Its fixed cuts are dropped.", "Crowding goes from 39% to 31%."]
  after = take_in(tab)
  expect balloon_spots(after) == balloon_spots(before) and balloon_spots(after).size == 24
  expect faces_in(after) == faces_in(before) and faces_in(after).size == 20
  expect tab.is_visible("ODO: Mind the fourth step. It's a seal.")
  expect after.speech(233) == before.speech(233) and after.speech(233)?.struck?.size == 3
  expect after.speech(142)?.struck is none
  expect marked_lines(tab) == [114, 142] and marked_tabs(tab) == ["Page 1"]
  tab.click("Undo")
  expect saved_comic(tab) == before and marked_lines(tab).is_empty() and marked_tabs(tab).is_empty()
}

test "a page comes and a panel goes, and the rest keep all that they had" {
  tab = open_tab("/")
  tab.click("Page 3")
  offer_revision(tab, sample_with([
    (kitchen, ""),
    ("PAGE 1\n", "PAGE 1\nPANEL 1. Open sea.\nCAPTION: Tuesday.\nPAGE 2\n"),
  ]))
  expect summary(tab) == ["0 lines changed, 1 new, 2 removed", "2 faces would go."]
  expect tab.texts(css(".preview :is(h3, h4)")) == [
    "Page 1 is new",
    "Panel 1 is new",
    "Page 2, which was page 1",
    "Panel 1",
    "Panel 2",
    "Panel 3 would go",
    "Panel 3, which was panel 4",
    "Panel 4, which was panel 5",
  ]
  expect listed(tab).has("Its layout goes from Establishing to Sandwich.")
  expect listed(tab).has("2 faces would go with it.")
    and listed(tab).has("Crowding goes from 39% to 42%.")
  expect marked(tab).1 == ["Open sea.", "CAPTION", "Tuesday.", "Narration"]
  (before, after) = (sample.story().pages, take_in(tab).pages)
  expect after[1].panels == before[0].panels.filter(panel => panel.id != 130)
  expect after[2..] == before[1..]
  expect tab.texts(css("#sheet .word")) == ["TUESDAY."] and marked_tabs(tab) == ["Page 1"]
}

const asked = "WREN: When did a ship last come by?\n"
const answered = "ODO: Nineteen eighty-six. It was *lost*.\n"

test "swapped lines stay put, and a new line finds room" {
  tab = open_tab("/")
  offer_revision(tab, sample_with([
    (asked + answered, answered + asked),
    ("I said no *ships*. Tea?", "Biscuit?\nWREN: Please."),
  ]))
  expect summary(tab) == ["1 line changed, 1 new, 0 removed"]
  expect listed(tab)[..3] == ["Page 1", "Panel 2", "Panel 2 is reordered."]
  expect tab.texts(css(".preview .fate")) == ["Moved", "Moved", "Changed", "New"]
  expect tab.count(css(".preview input:checked")) == 1
  (before, after) = (sample.story().pages[0], take_in(tab).pages[0])
  expect after.panels[1].speeches == before.panels[1].speeches.reversed()
  expect not snags(tab).has("Answer before question")
  said = after.panels[2].speeches
  expect said.map(speech => speech.text)[1..] == ["Biscuit?", "Please."]
  expect said[1].balloons[0].spot == before.panels[2].speeches[1].balloons[0].spot
  expect flags.find(lettering.letter_page(after)[2], 3)
    .all(flag => flag.problem is not :overlap | :covered_face)
  expect marked_lines(tab) == [134, said[2].id]
}

const recast = [("WREN: And what", "WREN (thought): And what"), ("ODO: *She*", "GANNET: *She*")]

test "a new voice keeps an aimed tail, and a new speaker loses it" {
  tab = open_tab("/")
  for name in ["WREN", "ODO"] { tab.press_in("Tail of {name} in panel 5", "left") }
  before = saved_comic(tab)
  expect before.speech(153)?.tail is not none and before.speech(154)?.tail is not none
  offer_revision(tab, sample_with(recast))
  expect summary(tab) == ["2 lines changed, 0 new, 0 removed"]
  expect listed(tab)[..7] == [
    "Page 1",
    "Panel 5",
    "WREN And what happened then?",
    "Voice: Speech Thought",
    "ODO GANNET She woke up.",
    "Voice: Whisper Speech",
    "Its tail is no longer aimed.",
  ]
  expect marked(tab) == (["Speech", "ODO", "Whisper"], ["Thought", "GANNET", "Speech"])
  after = take_in(tab)
  expect balloon_spots(after) == balloon_spots(before)
  expect after.pages[0].panels[4].speeches.map(it => (it.voice, it.tail))
    == [(Voice.thought, before.speech(153)?.tail), (Voice.spoken, none)]
}

const wrens_box = "Change line 1 of page 1, panel 3"

test "an unticked line stays as she has it, and isn't marked" {
  set_time_limit(120s)
  tab = open_tab("/")
  tab.type("Words of line 1 of panel 3", "So nobody *needs* the light.")
  (before, script) = (saved_comic(tab), sample_with([("Zzz…", "Zzz… zzz…")]))
  offer_revision(tab, script)
  expect summary(tab) == ["2 lines changed, 0 new, 0 removed"]
  expect marked(tab) == (["needs"], ["needs", "zzz…"])
    and tab.texts(css("dialog del strong")) == ["needs"]
  if each(true, false) { tab.click("Cancel") } else { tab.press("escape") }
  open_revision(tab)
  expect tab.value(revision_field) == script
    and saved_comic(tab) == before
    and tab.is_checked(wrens_box)
  tab.click(wrens_box)
  expect summary(tab) == ["1 line changed, 0 new, 0 removed"]
  after = take_in(tab)
  expect tab.has_text(css("#headline"), "Page 3") and after.pages[0] == before.pages[0]
  expect marked_lines(tab) == [334] and marked_tabs(tab) == ["Page 3"]
  tab.reload()
  expect tab.texts(css("#sheet tspan.bold")).has("NEEDS")
  expect marked_lines(tab).is_empty() and marked_tabs(tab) == ["Page 3"]
  choose(tab, "Clear revision marks")
  var cleared = copy after
  cleared.pages[2].panels[2].speeches[1].is_revised = false
  expect saved_comic(tab) == cleared
  tab.click("Undo")
  expect saved_comic(tab) == after and marked_lines(tab) == [334]
}

test "the figures follow the ticks, and with none left there's nothing to take in" {
  tab = open_tab("/")
  offer_revision(tab, sample_with([cut_script[1]]))
  for is_ticked in [false, true, false] {
    tab.click("Change line 1 of page 1, panel 4")
    expect listed(tab).has("Crowding goes from 39% to 31%.") == is_ticked
    expect tab.is_enabled("Take it in") == is_ticked
  }

  expect summary(tab) == [
    "0 lines changed, 0 new, 0 removed",
    "Nothing would change, since you've unticked every changed line.",
  ]
}

test "a line stays unticked until the script says something else for it" {
  tab = open_tab("/")
  offer_revision(tab, sample_with([("needs", "wants")]))
  tab.click(wrens_box)
  for (words, is_ticked) in [("wants", false), ("likes", true)] {
    tab.press_in(revision_field, "ctrl+a")
    tab.paste(revision_field, sample_with([("needs", words), ("Tea?", "Gin?")]))
    expect tab.is_checked(wrens_box) == is_ticked
  }
}

test "a new title, a new description, a lost balloon and a new order are all listed" {
  var theirs = Comic { ..sample.story(), title: "The Last Light" }
  theirs.pages[1].panels[1].description = "*Deep* darkness."
  theirs.pages[1].panels[1].speeches[0].text = "Nothing at all."
  theirs.pages[2].panels.swap(0, 1)
  theirs.pages.swap(1, 2)
  tab = open_tab("/")
  offer_revision(tab, script_of(theirs))
  expect listed(tab).filter(text => not text.starts_with("Crowding")) == [
    "Title", "The Night Last Light", "The pages are reordered.", "Page 2, moved from page 3",
    "Page 2 is reordered.", "Panel 1, moved from panel 2", "Panel 2, moved from panel 1",
    "Page 3, moved from page 2", "Panel 2", "Darkness. *Deep* darkness.",
    "WREN There. You see? Nothing at all.", "It loses 1 balloon.",
  ]
}

test "a revision can be taken in by keyboard alone" {
  set_time_limit(120s)
  tab = open_tab("/")
  tab.type("Title", "Mine")
  before = saved_comic(tab)
  tab.focus("File")
  for key in ["enter", "down", "enter"] { tab.press(key) }
  expect tab.is_focused(revision_field)
  page = script_of(Comic { title: "", pages: [sample.story().pages[0]] })
  tab.paste(revision_field, page.replace("needs", "wants").replace("Tea?", "Gin?"))
  for key in ["tab", "tab", "right", "tab", "tab", "space"] { tab.press(key) }
  expect tab.is_checked("This page only")
    and tab.is_focused(wrens_box)
    and not tab.is_checked(wrens_box)
  for key in ["tab", "tab", "tab", "enter"] { tab.press(key) }
  after = saved_comic(tab)
  expect marked_lines(tab) == [134]
    and after.title == "Mine"
    and after.pages[1..] == before.pages[1..]
  expect tab.is_focused("File")
}

test "on a phone the preview fits, and the counts and the buttons stay in sight" {
  set_time_limit(120s)
  (width, height) = each((360, 640), (800, 360))
  tab = open_tab("/")
  tab.resize(width, height)
  offer_revision(tab, sample_with([
    (kitchen, ""),
    ("Zzz…", "Z".repeat(90)),
    cut_script[0],
    ("Midnight.\nWREN", "One.\nWREN"),
  ]))
  tab.tap("Change line 2 of page 3, panel 3")
  expect summary(tab)[0] == "2 lines changed, 0 new, 2 removed"
  expect not tab.overflows_horizontally(css("dialog, .sides"))
  for box in tab.bounding_boxes(css(".counts, dialog footer button")) {
    expect box.y >= 0.0 and box.y + box.height <= F64(height) and box.x + box.width <= F64(width)
  }

  tab.tap("Take it in")
  expect marked_tabs(tab) == ["Page 1", "Page 2"]
}

test "on a phone the mark on the tab that's opened is in sight" {
  set_time_limit(120s)
  tab = open_tab("/")
  tab.resize(360, 640)
  offer_revision(tab, sample_with([("Zzz…", "Hm.")]))
  tab.tap("Take it in")
  mark = tab.bounding_box(css("[role=tab] [aria-label=Revised]"))
  strip = tab.bounding_box(css(".masthead [role=tablist]"))
  expect strip.x <= mark.x and mark.x + mark.width <= strip.x + strip.width + 1.0
}

fn second_page_script() -> Text {
  var page = sample.story().pages[1]
  page.panels[0].speeches.truncate(2)
  script_of(Comic { title: "", pages: [page] }).replace("PAGE 1", "PAGE 2")
}

test "one page can be revised alone, but not with a script of several" {
  tab = open_tab("/")
  tab.click("Page 2")
  offer_revision(tab, second_page_script())
  expect tab.is_checked("Whole comic")
  expect summary(tab) == ["0 lines changed, 0 new, 15 removed", "14 faces would go."]
  expect tab.texts(css(".preview h3"))
    == ["Page 1 would go", "Page 1, which was page 2", "Page 3 would go"]
  expect tab.texts(css(".preview .fate")) == List.filled(15, "Removed")
  tab.click("This page only")
  expect summary(tab) == ["0 lines changed, 0 new, 1 removed"]
  var expected = sample.story()
  expected.remove_speech(215)
  expect take_in(tab) == expected and tab.has_text(css("#headline"), "Page 2")

  offer_revision(tab, sample_with([]))
  expect tab.value(revision_field) == sample_with([]) and tab.is_enabled("Take it in")
  tab.click("This page only")
  expect summary(tab) == ["This script has 3 pages. Paste just one, or choose “Whole comic”."]
  expect tab.is_disabled("Take it in")
}

test "identical lines are paired first, and a rewritten panel by its position" {
  tab = open_tab("/")
  letter(tab, "PAGE 1\nPANEL 1\nANN: No.\nBO: No.\nANN: No!\nPANEL 2. The road.\nBO: Keep walking.")
  tab.click("Add a face to panel 2")
  before = saved_comic(tab).pages[0].panels
  offer_revision(tab, "PAGE 1\nPANEL 1\nBO: No.\nANN: No!\nPANEL 2. A cliff.\nCY: Jump.")
  expect summary(tab) == ["0 lines changed, 1 new, 2 removed"]
  after = take_in(tab).pages[0].panels
  expect after[0].speeches == before[0].speeches[1..]
  expect after[1].faces == before[1].faces and after[1].faces.size == 1
  expect after[1].description == "A cliff."
  expect after[1].speeches.map(it => "{it.speaker}: {it.text}") == ["CY: Jump."]
}

test "a text file is previewed, and what isn't a script is refused" {
  tab = open_tab("/")
  tab.add_file("copy.txt", "text/plain", json.encode(sample.story()))
  tab.add_file("photo.txt", "text/plain", [0xff, 0xd8, 0xff])
  tab.add_file("draft.txt", "text/plain", sample_with([("Tea?", "Gin?")]).replace("\n", "\r\n"))
  open_revision(tab)
  tab.type("Open a text file", each("copy.txt", "photo.txt"))
  expect tab.has_text(role(:alert), "That isn't a plain text script.")
  expect summary(tab) == ["There's no dialogue yet. Start each line with a name and a colon."]
  expect tab.is_disabled("Take it in")
  tab.type("Open a text file", "draft.txt")
  expect summary(tab) == ["1 line changed, 0 new, 0 removed"]
    and tab.count(css("dialog .alert")) == 0
}

test "nothing is taken in over another tab's change until the preview has shown it" {
  tab = tab_with(sample.story())
  offer_revision(tab, sample_with([("Tea?", "Gin?")]))
  var theirs = sample.story()
  theirs.pages[2].panels[0].speeches[0].text = "It's lit!"
  is_heard = each(true, false)
  save_in_another_tab(tab, theirs, is_heard: is_heard)
  if not is_heard { tab.click("Take it in") }
  expect saved_comic(tab) == theirs and summary(tab) == ["2 lines changed, 0 new, 0 removed"]
  expect take_in(tab).speeches().count(speech => speech.is_revised) == 2
}

test "a direction that names no voice changes nothing" {
  tab = open_tab("/")
  offer_revision(tab, sample_with([("ODO: Nineteen", "ODO (thoughtfully): Nineteen")]))
  expect summary(tab) == [
    "0 lines changed, 0 new, 0 removed",
    "Nothing would change, since the script says what you already have.",
  ]
}

test "a new page, and all that a revision adds to it, take the next ids in turn" {
  tab = open_tab("/")
  tab.click("Add a page")
  added = saved_comic(tab).pages[3]
  expect added.id == 335 and added.panels.map(panel => panel.id) == [336]
  offer_revision(tab, "PANEL 1\nANN: Hi.\nPANEL 2\nBO (thinks): Yo.")
  tab.click("This page only")
  after = take_in(tab)
  expect after.pages[3].panels.map(panel => panel.ids()) == [[336, 337], [338, 339]]
  expect after.speech(339)?.voice == :thought and marked_lines(tab) == [337, 339]
}

test "a hyphen parts the words of a direction, but not those that a revision compares" {
  opening = "PAGE 1\nPANEL 1\nODO (half-whispered): Hi.\nBo (off) whispering: Yo.\n"
  tab = open_tab("/")
  letter(tab, "{opening}ANN: Good-bye, mother-in-law.")
  expect saved_comic(tab).speeches().map(it => "{it.id} {it.speaker}: {it.voice.name}")
    == ["2 ODO: whisper", "3 Bo whispering: spoken", "4 ANN: spoken"]
  (last_line, counts) = each(
    ("CY: Goodbye, motherinlaw.", "1 line changed, 0 new, 0 removed"),
    ("CY: Good bye, mother in law.", "0 lines changed, 1 new, 1 removed"),
  )

  offer_revision(tab, "{opening}{last_line}")
  expect summary(tab) == [counts]
}
