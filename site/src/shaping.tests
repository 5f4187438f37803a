import test_tabs { BrowserTab, css, open_tab }
import ./driving { answer, center_of, lettered, question }

with test_tabs

fn lines_of(tab: BrowserTab, speech: Int) -> Text {
  lines = "#sheet [data-speech='{speech}'] .line"
  List
    .filled_by(
      tab.count(css(lines)),
      at => tab.texts(css("{lines}:nth-of-type({at + 1}) .word")).join(" "),
    )
    .join(" / ")
}

test "each alternative letters the lines that it shows, in the same place" {
  tab = open_tab("/")
  tab.focus(question)
  (asked_at, answered_at) = (center_of(tab, question), center_of(tab, answer))
  expect tab.count(css(".shape")) >= 4
  for number in 1..=tab.count(css(".shape")) {
    shape = css(".shape:nth-of-type({number})")
    tab.click(shape)
    expect lines_of(tab, 123) == tab.name_of(shape).upper_ascii()
    expect lettered(tab, 123) == "WHEN DID A SHIP LAST COME BY?"
    expect tab.name_of(css(".shape[aria-pressed=true]")) == tab.name_of(shape)
    expect (center_of(tab, question), center_of(tab, answer)) == (asked_at, answered_at)
  }
}

test "a split makes a linked balloon that's read next, and a join takes it back" {
  tab = open_tab("/")
  tab.focus("Words of line 1 of panel 1")
  whole = lettered(tab, 113)
  tab.click("Split after word 4, Rock?")
  expect tab.is_visible("WREN: Is this Gannet Rock?") and lettered(tab, 113) == whole
  expect tab.count(css(".fill .neck")) == 2
  expect tab.texts(css(".pin[data-speech='113']")) == ["1", "2"]
  tab.focus("WREN: I've come to switch off the lighthouse.")
  tab.click("Join to previous")
  expect tab.count(css(".fill .neck")) == 1 and lettered(tab, 113) == whole
}

test "undoing a split while its second half is selected shows the whole" {
  tab = open_tab("/")
  tab.focus(answer)
  tab.click("Split after word 2, eighty-six.")
  tab.focus("ODO: It was lost.")
  expect tab.texts(css(".inspector h2")) == ["ODO’s balloon, 2 of 2"]
  tab.click("Undo")
  expect tab.texts(css(".inspector h2")) == ["ODO’s balloon"]
}

test "a tail that was moved can be aimed at its speaker again" {
  tab = open_tab("/")
  tail = "Tail of ODO in panel 2"
  before = center_of(tab, tail)
  tab.press_in(tail, "shift+right")
  expect center_of(tab, tail) == (before.0 + 40, before.1)
  tab.click("Aim tail at speaker")
  expect center_of(tab, tail) == before
}

test "the middle one of three balloons joins the one that's asked for" {
  (button, joined) = each(
    ("Join to next", "ODO: Mind the third step. It's a seal."),
    ("Join to previous", "ODO: Then you've had a long row for nothing. Mind the third step."),
  )

  tab = open_tab("/")
  tab.focus("ODO: Mind the third step. It's a seal.")
  tab.click("Split after word 4, step.")
  tab.click(button)
  expect tab.name_of(css(".grip.selected")) == joined
}

fn tab_to_controls(tab: BrowserTab) {
  for _ in 0..60 {
    tab.press("tab")
    if tab.count(css(".inspector :focus")) > 0 { return }
  }
}

test "the keyboard alone can split the balloon that it's on" {
  set_time_limit(120s)
  tab = open_tab("/")
  tab.press_in(answer, "enter")
  tab_to_controls(tab)
  expect tab.texts(css(".splitter")) == ["Nineteen eighty-six. It was lost."]
}

test "the keyboard reaches the controls of everything on the proof, in any window" {
  set_time_limit(180s)
  (width, key) = each((1280, "space"), (800, "enter"))
  tab = open_tab("/")
  tab.resize(width, 800)
  tab.click("Page 3")
  expect tab.count(css(".grip")) == 15
  for number in 1..=15 {
    grip = css(".grip:nth-of-type({number})")
    tab.press_in(grip, key)
    tab.press("tab")
    expect tab.count(css(".inspector :focus")) == 1
    expect tab.name_of(css(".grip.selected")) == tab.name_of(grip)
  }
}

test "the words to split after show where a sentence ends, which isn't at a title" {
  tab = open_tab("/")
  tab.click("Page 2")
  tab.focus("Words of line 2 of panel 1")
  expect tab.texts(css(".splitter button")).has("Mr.")
  expect tab.texts(css(".splitter .pause")) == ["Odo."]
}
