// Takes in the writer's new draft. The comic gets the script's words and order, and keeps the
// staging of whatever is paired. That also keeps its id, and all that's new gets an unused one.
import ./bare_text
import ./comics { Comic, Page, Panel }
import ./geometry { Rect }
import ./manuscript { Beat, Line, Manuscript }
import ./names
import ./new_ids { Supply }
import ./pairing
import ./seating
import ./speeches { Speech }
import ./typing
import ./words

pub type Scope = whole_comic | page(index: Int)

// Why the script can't be taken in, if it can't.
pub fn fault(script: Manuscript, scope: Scope) -> Text? {
  if script.fault() is some(reason) { return reason }
  if scope == :whole_comic or script.pages.size == 1 { return none }
  "This script has {script.pages.size} pages. Paste just one, or choose “Whole comic”."
}

// `unticked` has the ids of the lines to leave alone. New lines have no place until
// `seat_new_lines`, which is slow, and which a preview doesn't need.
pub fn revise(comic: Comic, script: Manuscript, scope: Scope, unticked: Set<Int>) -> Comic {
  require fault(script, scope) is none

  // Every word of the script is there once, in order, with its emphasis, but for unticked lines.
  claim match scope {
    :whole_comic => has_pages(result.pages, script.pages, unticked)
    :page(index) => has_panels(result.pages[index].panels, script.pages[0], unticked)
  }

  // Nothing of hers is moved, and a line that's unchanged loses nothing.
  spec agreed = Terms { used: Set.of(comic.ids()), unticked }
  claim match scope {
    :whole_comic => keeps_pages(comic.pages, result.pages, agreed)
    :page(index) => keeps_page(comic.pages[index], result.pages[index], agreed)
  }

  claim if scope is :page(index) {
    result.title == comic.title
      and result.pages.size == comic.pages.size
      and every at, page in comic.pages { at == index or result.pages[at] == page }
  }

  var ids = Supply(comic.ids()), revised = copy comic
  match scope {
    :whole_comic => {
      revised.title = worded(comic.title, script.title)
      revised.pages = revise_pages(comic.pages, script.pages, unticked, edit ids)
    }
    :page(index) => {
      mine = comic.pages[index]
      panels = revise_panels(mine.panels, script.pages[0], unticked, edit ids)
      revised.pages[index] = Page { ..mine, panels }
    }
  }

  revised
}

fn revise_pages(
  mine: [Page],
  theirs: [List<Beat>],
  unticked: Set<Int>,
  edit ids: Supply,
) -> List<Page> {
  claim has_pages(result, theirs, unticked)
  claim keeps_pages(mine, result, Terms { used: old ids.existing, unticked })
  claim identical(ids.existing, old ids.existing)

  partners = pairing.pages(mine, theirs)
  var pages = List<Page>()
  for at, beats in theirs {
    if partners[at] is some(was) {
      panels = revise_panels(mine[was].panels, beats, unticked, edit ids)
      pages.push(Page { ..mine[was], panels })
    } else {
      id = ids.next()
      pages.push(Page { id, panels: revise_panels([], beats, unticked, edit ids) })
    }
  }

  pages
}

fn revise_panels(
  mine: [Panel],
  theirs: [Beat],
  unticked: Set<Int>,
  edit ids: Supply,
) -> List<Panel> {
  claim has_panels(result, theirs, unticked)
  claim keeps_panels(mine, result, Terms { used: old ids.existing, unticked })
  claim identical(ids.existing, old ids.existing)

  partners = pairing.panels(mine, theirs)
  var panels = List<Panel>()
  for at, beat in theirs {
    panel = if partners[at] is some(was) { mine[was] } else { Panel { id: ids.next() } }
    panels.push(revise_panel(panel, beat, unticked, edit ids))
  }

  panels
}

fn revise_panel(mine: Panel, theirs: Beat, unticked: Set<Int>, edit ids: Supply) -> Panel {
  claim has_lines(result, theirs, unticked)
  claim keeps_panel(mine, result, Terms { used: old ids.existing, unticked })
  claim identical(ids.existing, old ids.existing)

  partners = pairing.lines(mine, theirs)
  var said = List<Speech>()
  for at, line in theirs.lines {
    if partners[at] is some(was) {
      speech = mine.speeches[was]
      said.push(if unticked.has(speech.id) { speech } else { revise_line(speech, line) })
    } else {
      said.push(Speech { ..line.to_speech(ids.next()), is_revised: true })
    }
  }

  Panel { ..mine, description: worded(mine.description, theirs.description), speeches: said }
}

fn revise_line(mine: Speech, theirs: Line) -> Speech {
  spec is_recast = names.revision_key(mine.speaker) != names.revision_key(theirs.speaker)
  spec is_reworded = mine.words() != words.parse(theirs.text)
  claim result.words() == words.parse(theirs.text) and keeps_line(mine, result)
  claim result.speaker == if is_recast { theirs.speaker } else { mine.speaker }
  claim if is_recast { result.tail is none } else { result.tail == mine.tail }
  claim result.voice == if is_recast or theirs.voice != :spoken { theirs.voice } else { mine.voice }
  claim if is_reworded { result.struck is none }
  claim result.is_revised
    == (mine.is_revised or is_recast or is_reworded or result.voice != mine.voice)

  var speech = if mine.words() == words.parse(theirs.text) {
    mine
  } else {
    pasted_over(mine, theirs.text)
  }

  if names.revision_key(mine.speaker) != names.revision_key(theirs.speaker) {
    speech = Speech { ..speech, speaker: theirs.speaker, voice: theirs.voice, tail: none }
  }

  // A cue that names no voice is read as plain speech.
  if theirs.voice != :spoken { speech.voice = theirs.voice }
  if speech != mine { speech.is_revised = true }
  speech
}

fn pasted_over(speech: Speech, text: Str) -> Speech {
  typing.after_edit(speech, text, text.size, none).typed
}

// A title or a description. Hers stays unless the script has other words for it.
fn worded(mine: Str, theirs: Str) -> Text {
  spaced = bare_text.evenly_spaced(theirs)
  if spaced.is_empty() or spaced == bare_text.evenly_spaced(mine) { mine } else { theirs }
}

// Finds room for each line that had no balloon in `before`.
pub fn seat_new_lines(revised: Comic, before: Comic) -> Comic {
  claim comics.has_same_staging(revised, result)
  claim every at, page in revised.pages {
    every number, panel in page.panels {
      only_seats(panel.speeches, result.pages[at].panels[number].speeches, placed_in(before))
    }
  }

  placed = placed_in(before)
  Comic { ..revised, pages: revised.pages.map(page => seat_in_page(page, placed)) }
}

fn placed_in(comic: Comic) -> Set<Int> {
  claim every page in comic.pages {
    every panel in page.panels {
      every speech in panel.speeches { speech.is_unplaced() or result.has(speech.id) }
    }
  }

  Set.of(comic.speeches().filter(speech => not speech.is_unplaced()).map(speech => speech.id))
}

fn seat_in_page(page: Page, placed: Set<Int>) -> Page {
  frames = page.layout().frames()
  Page {
    ..page,
    panels: List.filled_by(
      page.panels.size,
      at => seat_in_panel(page.panels[at], frames[at], placed),
    ),
  }
}

fn seat_in_panel(take panel: Panel, frame: Rect, placed: Set<Int>) -> Panel {
  claim result == Panel { ..old panel, speeches: result.speeches }
  claim only_seats(old panel.speeches, result.speeches, placed)

  for turn in 0..panel.speeches.size {
    id = panel.speeches[turn].id
    if placed.has(id) { continue }

    // A later line is only in the way if it has its place already.
    present =
      panel.speeches[..turn + 1] + panel.speeches[turn + 1..].filter(it => placed.has(it.id))
    stage = Panel { id: panel.id, faces: copy panel.faces, speeches: present }
    spot = seating.find_room(stage, frame, id, 0) else continue
    panel.speeches[turn].balloons[0].spot = spot
  }

  panel
}

// Whether all that has changed is where the lines that aren't `placed` start.
spec fn only_seats(before: [Speech], after: [Speech], placed: Set<Int>) -> Bool {
  after.size == before.size and every turn, speech in before {
    if placed.has(speech.id) {
      after[turn] == speech
    } else {
      speeches.moves_only(speech, after[turn], 0)
    }
  }
}

// These three say that a comic has the script's words.
spec fn has_pages(pages: [Page], script: [List<Beat>], unticked: Set<Int>) -> Bool {
  pages.size == script.size
    and every at, beats in script { has_panels(pages[at].panels, beats, unticked) }
}

spec fn has_panels(panels: [Panel], beats: [Beat], unticked: Set<Int>) -> Bool {
  panels.size == beats.size and every at, beat in beats { has_lines(panels[at], beat, unticked) }
}

spec fn has_lines(panel: Panel, beat: Beat, unticked: Set<Int>) -> Bool {
  panel.speeches.size == beat.lines.size and every turn, line in beat.lines {
    unticked.has(panel.speeches[turn].id) or panel.speeches[turn].words() == words.parse(line.text)
  }
}

// `used` has every id of the comic as it was, and `unticked` those of the lines to leave alone.
spec data Terms { used: Set<Int>, unticked: Set<Int> }

// The rest say that each thing has a new id, or else is one of hers from the same page or panel,
// with its staging.
spec fn keeps_pages(mine: [Page], pages: [Page], terms: Terms) -> Bool {
  every page in pages {
    (not terms.used.has(page.id) and keeps_panels([], page.panels, terms))
      or any before in mine { keeps_page(before, page, terms) }
  }
}

spec fn keeps_page(mine: Page, page: Page, terms: Terms) -> Bool {
  page == Page { ..mine, panels: page.panels } and keeps_panels(mine.panels, page.panels, terms)
}

spec fn keeps_panels(mine: [Panel], panels: [Panel], terms: Terms) -> Bool {
  every panel in panels {
    (not terms.used.has(panel.id) and keeps_panel(Panel { id: panel.id }, panel, terms))
      or any before in mine { keeps_panel(before, panel, terms) }
  }
}

spec fn keeps_panel(mine: Panel, panel: Panel, terms: Terms) -> Bool {
  panel.id == mine.id and panel.faces == mine.faces and every speech in panel.speeches {
    not terms.used.has(speech.id) or any before in mine.speeches {
      if terms.unticked.has(speech.id) { speech == before } else { keeps_line(before, speech) }
    }
  }
}

spec fn keeps_line(mine: Speech, speech: Speech) -> Bool {
  if speech.id != mine.id { return false }
  if speech.words() != mine.words() {
    return speeches.is_thinned(speeches.spots_of(speech.balloons), speeches.spots_of(mine.balloons))
  }

  is_same_cue = speech.voice == mine.voice
    and names.revision_key(speech.speaker) == names.revision_key(mine.speaker)
  if is_same_cue {
    speech == mine
  } else {
    (speech.text, speech.balloons, speech.struck) == (mine.text, mine.balloons, mine.struck)
  }
}
