import test_tabs { BrowserTab, css, open_tab, role }
import ./driving {
  answer, center_of, drag, is_at, lettered, number_of, question, saved_comic, snags,
}
import ./rules/alphabet

with test_tabs

const question_field = "Words of line 1 of panel 2"

test "typing letters the balloon, and leaves it and its neighbor in place" {
  tab = open_tab("/")
  tab.press_in(answer, "shift+down")
  (asked_at, answered_at) = (center_of(tab, question), center_of(tab, answer))
  tab.type(question_field, "*Any* ships?")
  expect lettered(tab, 123) == "ANY SHIPS?"
  expect tab.texts(css("#sheet [data-speech='123'] tspan.bold")) == ["ANY"]
  expect (center_of(tab, "WREN: Any ships?"), center_of(tab, answer)) == (asked_at, answered_at)
  expect tab.texts(css(".word-count")) == ["26 words", "7 words", "10 words", "42 words", "7 words"]
}

test "the pen draws the letters that were typed" {
  tab = open_tab("/")
  tab.type(question_field, "Who?")
  for at, char in ['W', 'H', 'O', '?'] {
    drawn = tab.attribute(css("#sheet [data-speech='123'] path:nth-of-type({at + 1})"), "d")
    expect drawn == alphabet.glyph(char)?.strokes
  }
}

test "a speech that can't fit keeps its size and its words, and is flagged" {
  tab = open_tab("/")
  tab.type(question_field, "No")
  small = tab.bounding_boxes(css("#sheet [data-speech='123'] path"))[0]
  tab.paste(question_field, " no".repeat(139))
  expect lettered(tab, 123) == "NO" + " NO".repeat(139)
  expect tab.bounding_boxes(css("#sheet [data-speech='123'] path"))[0].height
    .is_near(small.height, 0.01)
  expect tab.is_visible("Overflow. Too big to fit.")
  desk = tab.bounding_box(css(".desk"))
  expect tab.bounding_boxes(css("#sheet .word")).all(word => word.x >= desk.x)
}

test "Undo in a field brings back words and positions together" {
  tab = open_tab("/")
  seal = "ODO: Mind the third step. It's a seal."
  tab.press_in(seal, "shift+down")
  placed = center_of(tab, seal)
  tab.type("Words of line 2 of panel 1", "Go away.")
  expect tab.count(css("#sheet .balloon-words[data-speech='114']")) == 1
  tab.press("ctrl+z")
  expect tab.value("Words of line 2 of panel 1").ends_with("It's a *seal*.")
  expect center_of(tab, seal) == placed
}

test "Enter starts a reply, which finds room and then stays put" {
  tab = open_tab("/")
  tab.press_in("Words of line 2 of panel 1", "enter")
  tab.press("enter")
  expect tab.is_focused("Words of line 3 of panel 1")
    and tab.count(css("#panel-110 .speech-row")) == 3
  tab.type("Words of line 3 of panel 1", "A what?")
  expect snags(tab).size == 4
  seat = center_of(tab, "WREN: A what?")
  tab.focus("Title")
  tab.type("Words of line 3 of panel 1", "")
  tab.type("Words of line 3 of panel 1", "A what, did you say it was?")
  expect center_of(tab, "WREN: A what, did you say it was?") == seat
}

test "a new balloon that's dragged stays there as the typing goes on" {
  tab = open_tab("/")
  tab.click("Add a line to panel 1")
  tab.type("Words of line 3 of panel 1", "A")
  drag(tab, "WREN: A", 480, 380)
  tab.type("Words of line 3 of panel 1", "A what?")
  expect is_at(tab, "WREN: A what?", 480, 380)
}

test "a tail follows a change of speaker, and narration has none" {
  tab = open_tab("/")
  tab.type("Speaker of line 2 of panel 2", "w")
  tab.click(role(:option, "Wren"))
  tab.type("Voice of line 1 of panel 2", "Narration")
  expect number_of(tab, "Tail of WREN in panel 2", "cx") > 400
}

test "swapping two lines changes what's flagged, and moves no balloon" {
  tab = open_tab("/")
  before = center_of(tab, answer)
  tab.press_in(css("#panel-120 li:first-child > button"), "space")
  tab.press("down")
  tab.press("space")
  expect tab.value("Speaker of line 1 of panel 2") == "Odo" and center_of(tab, answer) == before
  expect snags(tab) == ["Crossed tails", "Covered face", "Crowded panel"]
}

test "a deleted line leaves the proof, and Undo puts it back in its place" {
  tab = open_tab("/")
  before = center_of(tab, question)
  tab.click("Delete line 1 of panel 2")
  expect lettered(tab, 123) == ""
  tab.press("ctrl+z")
  expect center_of(tab, question) == before
}

test "a line is dragged to another panel with all its words" {
  tab = open_tab("/")
  tab.drag(css("#panel-120 li:last-child > button"), css("#panel-110 li:last-child"))
  expect tab.texts(css(".word-count"))[..2] == ["31 words", "7 words"]
  expect lettered(tab, 124) == "NINETEEN EIGHTY-SIX. IT WAS LOST."
    and center_of(tab, answer).1 < 472
}

test "a snag in the script selects its balloon" {
  tab = open_tab("/")
  tab.click("Answer before question. WREN hasn’t asked yet.")
  expect tab.name_of(css(".grip.selected")) == answer
}

const linked_field = "Words of line 2 of panel 1"

// Puts the caret `from_end` characters before the end of a speech, and presses keys.
fn press_at(tab: BrowserTab, from_end: Int, keys: Str) {
  tab.press_in(linked_field, "ctrl+end")
  for _ in 0..from_end { tab.press("left") }
  for key in keys.words() { tab.press(key) }
}

test "retyping a word or a space at a split leaves the balloons as they were" {
  set_time_limit(120s)
  (from_end, keys) = each((0, "backspace backspace backspace G o ."), (3, "backspace space"))
  tab = open_tab("/")
  tab.type(linked_field, "No. Go.")
  tab.click("Split after word 1, No.")
  placed = center_of(tab, "ODO: Go.")
  press_at(tab, from_end, keys)
  expect tab.count(css(".balloon-words[data-speech='114']")) == 2
  expect center_of(tab, "ODO: Go.") == placed
}

test "deleting a word that's said twice empties its own balloon" {
  set_time_limit(120s)
  tab = open_tab("/")
  tab.type(linked_field, "No. No.")
  tab.click("Split after word 1, No.")
  second = saved_comic(tab).speech(114)?.balloons[1].spot
  press_at(tab, 3, "shift+home backspace")
  expect lettered(tab, 114) == "NO." and saved_comic(tab).speech(114)?.balloons[0].spot == second
}

test "a balloon that has been deleted a key at a time doesn't come back" {
  set_time_limit(120s)
  tab = open_tab("/")
  tab.type(linked_field, "")
  tab.type(linked_field, "Well, come back here now.")
  tab.click("Split after word 1, Well,")
  second = center_of(tab, "ODO: come back here now.")
  tab.press_in(linked_field, "ctrl+home")
  for _ in 0..5 { tab.press("delete") }
  for (key, word) in [("delete", "come"), ("delete", "ome"), ("C", "Come")] {
    tab.press(key)
    expect tab.count(css(".balloon-words[data-speech='114']")) == 1
    expect center_of(tab, "ODO: {word} back here now.") == second
  }

  expect lettered(tab, 114) == "COME BACK HERE NOW."
}
