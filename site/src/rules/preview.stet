// Lists what a revision would change. It compares the comics themselves, by their ids, so it can't
// describe any other revision than the one that's taken in.
import diff { ChangeKind }
import unicode
import ./comics { Comic, Page, Panel, Place }
import ./crowding
import ./layouts { Layout }
import ./lettering
import ./speeches { Speech }
import ./words { Letter, Word }

// Where a page, a panel or a line was and will be, counting from zero. It's only reordered if its
// turn changes among those that stay.
pub type Fate =
  | added(now: Int)
  | removed(was: Int)
  | stays(was: Int, now: Int)
  | reordered(was: Int, now: Int)

pub data Change<T> { before: T, after: T }

// `offered` is the line as the script has it, even if it's unticked.
pub data LineEntry { key id: Int, fate: Fate, mine: Speech?, offered: Speech?, is_ticked: Bool }

pub data PanelEntry {
  key id: Int,
  fate: Fate,
  description: Change<Text>?,
  crowding: Change<Int>?,
  faces_lost: Int,
  lines: List<LineEntry>,
}

pub data PageEntry { key id: Int, fate: Fate, layout: Change<Layout>?, panels: List<PanelEntry> }
pub data Preview { title: Change<Text>?, pages: List<PageEntry> }
pub data Counts { changed: Int, added: Int, removed: Int, faces_lost: Int }

// `offered` is the revision with every line ticked, and `chosen` is the one that she'd get.
data Versions { mine: Comic, offered: Comic, chosen: Comic }

pub fn compare(mine: Comic, offered: Comic, chosen: Comic) -> Preview {
  versions = Versions { mine, offered, chosen }
  pages = page_fates(mine, offered).filter_map(fate => versions.page_entry(fate))
  Preview { title: change(mine.title, offered.title), pages }
}

fn Versions.page_entry(self, fate: Fate) -> PageEntry? {
  (before, after) = fate.sides(@mine.pages, @offered.pages)
  if fate is :stays(_, _) and before == after { return none }
  panels = fates(panel_ids(before), panel_ids(after)).filter_map(it => @panel_entry(fate, it))
  layout = if (before, after) is (some(mine), some(theirs)) {
    change(mine.layout(), theirs.layout())
  } else {
    none
  }

  PageEntry { id: try (after?.id else before?.id), fate, layout, panels }
}

fn Versions.panel_entry(self, page: Fate, fate: Fate) -> PanelEntry? {
  (from, to) = (place(page.was(), fate.was()), place(page.now(), fate.now()))
  (before, after) = (panel_in(@mine, from), panel_in(@offered, to))
  chosen = panel_in(@chosen, to)
  entry = PanelEntry {
    id: if to is none { before.id } else { after.id },
    fate,
    description: change(before.description, after.description),
    crowding: if (from, to) is (some(was), some(now)) { @crowding_change(was, now) } else { none },
    faces_lost: before.faces.size - after.faces.size,
    lines: fates(before.speeches.map(it => it.id), after.speeches.map(it => it.id))
      .filter_map(it => line_entry(it, before, after, chosen)),
  }

  if fate is :stays(_, _) and before == after and entry.crowding is none { none } else { entry }
}

// A new layout may change this in a panel that's otherwise as it was.
fn Versions.crowding_change(self, from: Place, to: Place) -> Change<Int>? {
  change(percent_at(@mine, from), percent_at(@chosen, to))
}

fn line_entry(fate: Fate, before: Panel, after: Panel, chosen: Panel) -> LineEntry? {
  (mine, offered) = fate.sides(before.speeches, after.speeches)
  if fate is :stays(_, _) and mine == offered { return none }
  is_ticked = fate.now().map(now => chosen.speeches[now]) == offered
  LineEntry { id: try (offered?.id else mine?.id), fate, mine, offered, is_ticked }
}

fn change<T: Equal + Copy>(before: T, after: T) -> Change<T>? {
  if before == after { none } else { Change { before, after } }
}

fn place(page: Int?, panel: Int?) -> Place? { Place { page: try page, panel: try panel } }

// A panel that isn't there is compared as an empty one.
fn panel_in(comic: Comic, at: Place?) -> Panel { comic.panel_at(at else return Panel { id: 0 }) }

fn panel_ids(page: Page?) -> List<Int> { (page else return []).panels.map(panel => panel.id) }

fn percent_at(comic: Comic, at: Place) -> Int {
  crowding.percent(lettering.letter_panel(comic.panel_at(at), comic.frame_at(at)))
}

fn page_fates(before: Comic, after: Comic) -> List<Fate> {
  fates(before.pages.map(page => page.id), after.pages.map(page => page.id))
}

// They're in the new order, with each one that's removed after whatever it used to follow.
fn fates(before: [Int], after: [Int]) -> List<Fate> {
  staying = before.filter(id => after.has(id))
  var found = removed_from(0, before, after), turn = 0
  for now, id in after {
    was = before.find(id) else {
      found.push(:added(now))
      continue
    }

    found.push(if staying[turn] == id { :stays(was, now) } else { :reordered(was, now) })
    found.append(removed_from(was + 1, before, after))
    turn += 1
  }

  found
}

fn removed_from(start: Int, before: [Int], after: [Int]) -> List<Fate> {
  count = before[start..].find_where(id => after.has(id)) else (before.size - start)
  List.filled_by(count, at => Fate.removed(start + at))
}

pub fn Fate.was(self) -> Int? {
  match self {
    :added(_) => none
    :removed(was) | :stays(was, _) | :reordered(was, _) => was
  }
}

pub fn Fate.now(self) -> Int? {
  match self {
    :removed(_) => none
    :added(now) | :stays(_, now) | :reordered(_, now) => now
  }
}

fn Fate.sides<T: Copy>(self, before: [T], after: [T]) -> (T?, T?) {
  (@was().map(was => copy before[was]), @now().map(now => copy after[now]))
}

// The line as she has it and as the script does, if it differs in its words, speaker or voice.
pub fn LineEntry.change(self) -> Change<Speech>? { change(try @mine, try @offered) }

pub fn Preview.counts(self) -> Counts {
  panels = @pages.flat_map(page => page.panels)
  lines = panels.flat_map(panel => panel.lines)
  Counts {
    changed: lines.count(line => line.is_ticked and line.change() is not none),
    added: lines.count(line => line.fate is :added(_)),
    removed: lines.count(line => line.fate is :removed(_)),
    faces_lost: panels.sum(panel => panel.faces_lost),
  }
}

// The first page that's new, reordered or changed, or else the first that has a new number.
pub fn page_to_open(before: Comic, after: Comic) -> Int? {
  for fate in page_fates(before, after) {
    if fate is :stays(was, now) and before.pages[was] == after.pages[now] { continue }
    if fate.now() is some(now) { return now }
  }

  comics.first_changed_page(before, after)
}

// A run of words that are all old, all new, or all in both.
pub data Passage { kind: ChangeKind, said: List<Word> }

// A word whose emphasis changes is there twice, as it was and as it will be.
pub fn passages(before: [Word], after: [Word]) -> List<Passage> {
  var found = List<Passage>()
  for item in diff.items(before, after) {
    (kind, word) = match item {
      :same(was, _) => (ChangeKind.same, before[was])
      :removed(was) => (ChangeKind.removed, before[was])
      :added(now) => (ChangeKind.added, after[now])
    }

    if found.last()?.kind != kind { found.push(Passage { kind, said: [] }) }
    found[found.size - 1].said.push(word)
  }

  found
}

// The words of a name, a title or a description, in which a star is only a star.
pub fn unlettered(text: Str) -> List<Word> {
  unicode.words(text).map(word => Word { letters: word.chars.list().map(char => Letter { char }) })
}
