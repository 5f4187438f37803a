import ./drafts { Strokes, kitchen, redrafted, sample_with, script_of, staged_sample }
import ./manuscript
import ./revision
import ./sample

test fates {
  [1, 2, 3], [1, 9, 3]    => [:stays(0, 0), :removed(1), :added(1), :stays(2, 2)]
  [1, 2, 3], [9, 2]       => [:removed(0), :added(0), :stays(1, 1), :removed(2)]
  [1, 2, 3, 4], [2, 1, 4] => [:reordered(1, 0), :removed(2), :reordered(0, 1), :stays(3, 2)]
  [], []                  => []
}

fn revised(text: Str, unticked: [Int] = []) -> Comic {
  revision.revise(sample.story(), manuscript.parse(text), :whole_comic, Set.of(unticked))
}

fn preview_of(text: Str, unticked: [Int] = []) -> Preview {
  compare(sample.story(), revised(text), revised(text, unticked: unticked))
}

test "the counts and the figures follow the ticks" {
  text = sample_with([(" It is quite a lot of stairs, when you add them up.", "")])
  (ticked, unticked) = (preview_of(text), preview_of(text, unticked: [142]))
  expect ticked.counts() == Counts { changed: 1, added: 0, removed: 0, faces_lost: 0 }
  expect ticked.pages[0].panels.map(panel => panel.crowding) == [Change { before: 39, after: 31 }]
  expect unticked.counts().changed == 0 and unticked.pages[0].panels[0].crowding is none
  expect unticked.pages[0].panels[0].lines[0].offered == revised(text).speech(142)
}

test "a panel is listed if only its layout changes how crowded it is" {
  [page] = preview_of(sample_with([(kitchen, "")])).pages else panic("one page changes")
  expect page.layout == Change { before: Layout.establishing, after: Layout.sandwich }
  expect page.panels
    .filter(panel => panel.lines.is_empty())
    .any(panel => panel.crowding is not none)
}

test "the page that's opened is the first that changed, and not one that's only renumbered" {
  story = sample.story()
  last_two = Comic { ..story, pages: story.pages[1..] }
  expect page_to_open(story, revised(script_of(last_two).replace("Zzz…", "Hm."))) == 1
  expect page_to_open(story, last_two) == 0
  expect page_to_open(story, Comic {
    ..story,
    pages: [story.pages[0], story.pages[2], story.pages[1]],
  }) == 1

  expect page_to_open(story, Comic { ..story, title: "Low Tide" }) is none
}

test "the passages hold the old words and the new" (before: List<Bool>, after: List<Bool>) {
  [mine, theirs] = [before, after].map(
    it => words.parse(it.map(is_bold => if is_bold { "*no*" } else { "no" }).join(" "))
  ) else panic("there are two")
  found = passages(mine, theirs)
  expect found.filter(it => it.kind != :added).flat_map(it => it.said) == mine
  expect found.filter(it => it.kind != :removed).flat_map(it => it.said) == theirs
}

// The rest makes a comic from nothing but hers and what the preview says.

// Puts each listed thing where its fate says, and the unlisted ones in the gaps, in their order.
fn rearranged<T: Copy>(before: [T], listed: [(Fate, T)]) -> List<T> {
  var after = List<T>()
  for was, item in before {
    if not listed.any(((fate, _)) => fate.was() == was) { after.push(item) }
  }

  for (fate, item) in listed {
    if fate.now() is some(now) { after.insert(now, item) }
  }

  after
}

fn panel_as_shown(page: [Panel], entry: PanelEntry) -> Panel {
  var panel = entry.fate.was().map(was => copy page[was]) else Panel { id: entry.id }
  panel.description = entry.description?.after else panel.description
  panel.speeches = rearranged(panel.speeches, entry.lines.map(line => {
    shown = if line.is_ticked and line.offered is not none { line.offered } else { line.mine }
    (line.fate, shown else panic("a line is in one comic or the other"))
  }))

  panel
}

fn page_as_shown(comic: Comic, entry: PageEntry) -> Page {
  mine = entry.fate.was().map(was => copy comic.pages[was])
  if entry.fate is :removed(was) { return comic.pages[was] }
  before: List<Panel> = mine?.panels else []
  panels = rearranged(before, entry.panels.map(it => (it.fate, panel_as_shown(before, it))))
  Page { id: entry.id, panels, chosen_layout: mine?.chosen_layout else :splash }
}

fn faces_in(comic: Comic) -> Int {
  comic.pages.sum(page => page.panels.sum(panel => panel.faces.size))
}

test "what's taken in is what the preview shows" (strokes: Strokes, ticks: [Bool; 4]) {
  (mine, script) = (staged_sample(), redrafted(strokes))
  unticked = Set.of(mine.ids().filter(id => not ticks[id % 4]))
  chosen = revision.revise(mine, script, :whole_comic, unticked)
  shown = compare(mine, revision.revise(mine, script, :whole_comic, Set()), chosen)
  pages = rearranged(mine.pages, shown.pages.map(it => (it.fate, page_as_shown(mine, it))))
  expect Comic { title: shown.title?.after else mine.title, pages } == chosen

  taken = revision.seat_new_lines(chosen, mine)
  added = taken.speeches().count(speech => mine.speech(speech.id) is none)
  expect shown.counts() == Counts {
    changed: taken.speeches().count(speech => speech.is_revised) - added,
    added,
    removed: mine.speeches().count(speech => taken.speech(speech.id) is none),
    faces_lost: faces_in(mine) - faces_in(taken),
  }

  listed = shown.pages.flat_map(page => page.panels)
  for id in mine.pages.flat_map(page => page.panels.map(panel => panel.id)) {
    (before, after) = (bar_of(mine, id), bar_of(taken, id) else continue)
    figures = listed.first_where(panel => panel.id == id)?.crowding
    expect if before == after {
      figures is none
    } else {
      figures?.before == before and figures?.after == after
    }
  }
}

// The figure that the chart has for a panel.
fn bar_of(comic: Comic, id: Int) -> Int? {
  at = try comic.place_of(id)
  crowding.percent(lettering.letter_page(comic.pages[at.page])[at.panel])
}
