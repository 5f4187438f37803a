import test_tabs { css, open_tab, wait }
import ./driving { answer, carry, center_of, drag, is_at, point_to, question, snags }

with test_tabs

test "the flags follow a drag as it happens, and it's one step to undo" {
  tab = open_tab("/")
  before = center_of(tab, answer)
  carry(tab, answer, 300, 760)
  expect snags(tab) == ["Crossed tails", "Covered face", "Crowded panel"]
  point_to(tab, 328, 778)
  tab.pointer_up()
  expect is_at(tab, answer, 320, 770)
  expect tab.texts(css(".pin[data-speech='124']")) == ["5"]
  tab.click("Undo")
  expect center_of(tab, answer) == before and tab.is_disabled("Undo")
  tab.press("ctrl+shift+z")
  expect is_at(tab, answer, 320, 770)
}

test "tails are uncrossed by moving the faces, or a tip" {
  tab = open_tab("/")
  drag(tab, "Tail of WREN in panel 3", 800, 760)
  expect is_at(tab, "Tail of WREN in panel 3", 800, 760) and not snags(tab).has("Crossed tails")
  tab.click("Undo")
  expect snags(tab).has("Crossed tails")
  drag(tab, "Face of ODO in panel 3", 1190, 800)
  expect not snags(tab).has("Crossed tails")
}

test "a balloon stops at its panel's border, and is flagged there" {
  tab = open_tab("/")
  drag(tab, question, 1000, 1400)
  expect center_of(tab, question) == (628, 1036) and snags(tab).has("Overflow")
}

test "a click, or a drag that Escape ends, changes nothing" {
  tab = open_tab("/")
  before = center_of(tab, answer)
  tab.click(answer)
  carry(tab, answer, 300, 760)
  tab.press("escape")
  point_to(tab, 320, 800)
  tab.pointer_up()
  expect center_of(tab, answer) == before and tab.is_disabled("Undo")
}

test "a finger drags, and an interrupted touch changes nothing" {
  tab = open_tab("/")
  (x, y) = center_of(tab, answer)
  tab.finger_down(css("#sheet"), F64(x), F64(y))
  tab.finger_move(css("#sheet"), 300.0, 760.0)
  expect is_at(tab, answer, 300, 760)
  tab.cancel_touch()
  expect center_of(tab, answer) == (x, y) and tab.is_disabled("Undo")
}

test "Undo in the middle of a drag abandons it" {
  tab = open_tab("/")
  before = center_of(tab, answer)
  drag(tab, answer, 300, 760)
  carry(tab, answer, 350, 900)
  tab.press("ctrl+z")
  point_to(tab, 360, 920)
  tab.pointer_up()
  expect center_of(tab, answer) == before and tab.is_enabled("Redo")
}

test "a drag keeps up with the pointer when the proof is zoomed" {
  tab = open_tab("/")
  tab.click("Zoom in")
  wait(1s)
  drag(tab, question, 500, 800)
  expect is_at(tab, question, 500, 800)
}

test "a run of arrow keys is one step, and Undo turns back to its page" {
  tab = open_tab("/")
  (x, y) = center_of(tab, answer)
  tab.click(answer)
  tab.press("right")
  wait(3s)
  for key in ["shift+down", "down", "right"] { tab.press(key) }
  expect center_of(tab, answer) == (x + 8, y + 44)
  tab.click("Page 3")
  tab.click("Undo")
  expect center_of(tab, answer) == (x + 4, y)
}
