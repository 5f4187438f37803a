import random
import test_tabs { BrowserTab, css, open_tab, wait }
import ./driving { expect_shown, save_in_another_tab, saved_comic }
import ./rules/comics { Comic }
import ./rules/edits
import ./rules/sample

with test_tabs

// Those before `add_line` begin by selecting the first line of the first panel.
type Action =
  | shorten
  | lengthen
  | nudge
  | nudge_face
  | rename
  | restack
  | split
  | join
  | add_line
  | delete_line
  | change_layout
  | copy_note
  | make_cuts
  | pause
  | undo
  | redo

const field = "Words of line 1 of panel 1"

fn click_if_able(tab: BrowserTab, target: Str) {
  if tab.is_visible(target) and tab.is_enabled(target) { tab.click(target) }
}

fn perform(tab: BrowserTab, action: Action) {
  if Int(action) < Int(Action.add_line) {
    if not tab.is_visible(field) { return }
    tab.focus("Title")
    tab.focus(field)
  }

  match action {
    :shorten => tab.type(field, "Mind the *seal*.")
    :lengthen => tab.type(field, "{tab.value(field)} It is *very* far.")
    :nudge => if tab.is_visible(css(".grip.selected")) {
      tab.press_in(css(".grip.selected"), "down")
    }
    :nudge_face => tab.press_in("Face of ODO in panel 1", "left")
    :rename => tab.type("Speaker of line 1 of panel 1", "Gull")
    :restack => click_if_able(tab, css(".shape:first-child"))
    :split => click_if_able(tab, css(".splitter button:first-child"))
    :join => click_if_able(tab, "Join to next")
    :add_line => tab.click("Add a line to panel 1")
    :delete_line => click_if_able(tab, "Delete line 1 of panel 1")
    :change_layout => tab.click("Belt layout")
    :copy_note | :make_cuts => {
      tab.click("Ask the writer for cuts")
      click_if_able(
        tab,
        if action == :copy_note { "Copy note" } else { "Writer agreed: make the cuts" },
      )
      click_if_able(tab, css("dialog footer .ghost"))
    }
    :pause => wait(3s)
    :undo => tab.press_in("Title", "ctrl+z")
    :redo => tab.press_in("Title", "ctrl+y")
  }
}

// Changes that have the same word here are one step, if nothing comes between them.
table burst_of(action: Action) -> Str? {
  :shorten or :lengthen => "words"
  :nudge                => "balloon"
  :nudge_face           => "face"
  :rename               => "name"
  else                  => none
}

// Keeps a plain list of every comic that the page has saved, and expects Undo and Redo to walk it.
// Returns how many steps there were to undo at the end.
fn retrace(actions: [Action]) -> Int {
  tab = open_tab("/")
  var versions: List<Comic> = [sample.story()], shown = 0, latest = Action.pause
  for action in actions {
    perform(tab, action)

    // Typing goes a key at a time, so it's a change even if it ends with the text that was there.
    has_typed = action is :shorten | :lengthen | :rename and tab.is_visible(field)
    if action is :pause | :undo or (action == :redo and shown + 1 < versions.size) {
      if action == :undo { shown = max(shown - 1, 0) }
      if action == :redo { shown += 1 }
      latest = action
    } else if has_typed or (action != :redo and saved_comic(tab) != versions[shown]) {
      if burst_of(action) is none or burst_of(action) != burst_of(latest) { shown += 1 }
      versions = versions[..shown] + [saved_comic(tab)]
      latest = action
    }

    expect saved_comic(tab) == versions[shown]
    expect tab.is_enabled("Redo") == (shown + 1 < versions.size)
  }

  for version in reverse versions[..shown] {
    tab.click("Undo")
    expect saved_comic(tab) == version
    expect_shown(tab, version)
  }

  expect tab.is_disabled("Undo")
  shown
}

test "each kind of change is undone, on the page and in what's saved" {
  set_time_limit(120s)

  // There are thirteen changes, and the first two are one burst.
  expect retrace(Action.all) == 12
}

// Each run takes seconds in Chromium, which is too slow for the hundreds that a parameter would
// get.
test "Undo and Redo retrace changes that are made in a shuffled order" {
  set_time_limit(180s)
  var actions =
    Action.all[..] + [Action.lengthen, :nudge, :nudge, :undo, :undo, :undo, :redo, :redo]
  var shuffler = random.new(each(1, 2, 3, 4, 5))
  shuffler.shuffle(edit actions)
  expect retrace(actions) > 0
}

test "a linked balloon that lost its words comes back with them, where it was" {
  set_time_limit(120s)
  expect retrace([:delete_line, :nudge, :shorten, :undo, :redo, :lengthen, :pause, :lengthen]) == 5
}

test "neither Undo nor Redo erases a change that this tab hasn't yet heard of" {
  button = each("Undo", "Redo")
  tab = open_tab("/")
  for action in [Action.nudge, :nudge_face, :undo] { perform(tab, action) }
  var theirs = saved_comic(tab)
  edits.rewrite(edit theirs, 142, "Once.")
  save_in_another_tab(tab, theirs, is_heard: false)
  tab.click(button)
  expect saved_comic(tab).speech(142)?.text == "Once."
  expect_shown(tab, theirs)
}

test "Undo still works when storage is full" {
  tab = open_tab("/")
  perform(tab, :nudge)
  nudged = saved_comic(tab)
  tab.set_storage_full(true)
  for action in [Action.shorten, :nudge, :undo, :undo] { perform(tab, action) }
  expect_shown(tab, nudged)
  expect tab.is_enabled("Undo") and tab.is_enabled("Redo")
}
