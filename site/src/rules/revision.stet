// Takes in the writer's new draft. The comic gets the script's words and order, and keeps the
// staging of whatever is paired. That also keeps its id, and all that's new gets an unused one.
import ./comics { Comic, Page, Panel }
import ./geometry { Rect }
import ./manuscript { Beat, Line, Manuscript }
import ./pairing
import ./seating
import ./speeches { Speech }
import ./typing
import ./words

pub type Scope = whole_comic | page(index: Int)

// `used` has every id of the comic as it was, and `unticked` those of the lines to leave alone.
data Terms { used: Set<Int>, unticked: Set<Int> }

// Why the script can't be taken in, if it can't.
pub fn fault(script: Manuscript, scope: Scope) -> Text? {
  if script.fault() is some(reason) { return reason }
  if scope == :whole_comic or script.pages.size == 1 { return none }
  "This script has {script.pages.size} pages. Paste just one, or choose “Whole comic”."
}

// New lines have no place until `seat_new_lines`, which is slow, and which a preview doesn't need.
pub fn revise(comic: Comic, script: Manuscript, scope: Scope, unticked: Set<Int>) -> Comic {
  require fault(script, scope) is none

  used = comic.ids()
  terms = Terms { used: Set.of(used), unticked }
  var last_id = u32.wrap(used.max() else 0), revised = copy comic
  match scope {
    :whole_comic => {
      revised.title = worded(comic.title, script.title)
      revised.pages = revise_pages(comic.pages, script.pages, terms, edit last_id)
    }
    :page(index) => {
      mine = comic.pages[index]
      panels = revise_panels(mine.panels, script.pages[0], terms, edit last_id)
      revised.pages[index] = Page { ..mine, panels }
    }
  }

  revised
}

fn revise_pages(mine: [Page], theirs: [List<Beat>], terms: Terms, edit last_id: u32) -> List<Page> {
  partners = pairing.pages(mine, theirs)
  var pages = List<Page>()
  for at, beats in theirs {
    if partners[at] is some(was) {
      panels = revise_panels(mine[was].panels, beats, terms, edit last_id)
      pages.push(Page { ..mine[was], panels })
    } else {
      id = next_id(terms, edit last_id)
      pages.push(Page { id, panels: revise_panels([], beats, terms, edit last_id) })
    }
  }

  pages
}

fn revise_panels(mine: [Panel], theirs: [Beat], terms: Terms, edit last_id: u32) -> List<Panel> {
  partners = pairing.panels(mine, theirs)
  var panels = List<Panel>()
  for at, beat in theirs {
    panel = if partners[at] is some(was) {
      mine[was]
    } else {
      Panel { id: next_id(terms, edit last_id) }
    }

    panels.push(revise_panel(panel, beat, terms, edit last_id))
  }

  panels
}

fn revise_panel(mine: Panel, theirs: Beat, terms: Terms, edit last_id: u32) -> Panel {
  partners = pairing.lines(mine, theirs)
  var said = List<Speech>()
  for at, line in theirs.lines {
    if partners[at] is some(was) {
      speech = mine.speeches[was]
      said.push(if terms.unticked.has(speech.id) { speech } else { revise_line(speech, line) })
    } else {
      said.push(new_line(next_id(terms, edit last_id), line))
    }
  }

  Panel { ..mine, description: worded(mine.description, theirs.description), speeches: said }
}

fn new_line(id: Int, line: Line) -> Speech {
  Speech { ..Speech(id, line.speaker, line.text), voice: line.voice, is_revised: true }
}

fn revise_line(mine: Speech, theirs: Line) -> Speech {
  var speech = if mine.words() == words.parse(theirs.text) {
    mine
  } else {
    pasted_over(mine, theirs.text)
  }

  if pairing.speaker_key(mine.speaker) != pairing.speaker_key(theirs.speaker) {
    speech = Speech { ..speech, speaker: theirs.speaker, voice: theirs.voice, tail: none }
  }

  // A cue that names no voice is read as plain speech.
  if theirs.voice != :spoken { speech.voice = theirs.voice }
  if speech != mine { speech.is_revised = true }
  speech
}

fn pasted_over(speech: Speech, text: Str) -> Speech {
  typing.after_edit(speech, text, text.size, none).typed
}

// A title or a description. Hers stays unless the script has other words for it.
fn worded(mine: Str, theirs: Str) -> Text {
  spaced = pairing.evenly_spaced(theirs)
  if spaced.is_empty() or spaced == pairing.evenly_spaced(mine) { mine } else { theirs }
}

fn next_id(terms: Terms, edit last_id: u32) -> Int {
  last_id = last_id +% 1
  while terms.used.has(Int(last_id)) { last_id = last_id +% 1 }
  Int(last_id)
}

// Finds room for each line that had no balloon in `before`.
pub fn seat_new_lines(revised: Comic, before: Comic) -> Comic {
  placed =
    Set.of(before.speeches().filter(speech => not speech.is_unplaced()).map(speech => speech.id))
  Comic { ..revised, pages: revised.pages.map(page => seat_in_page(page, placed)) }
}

fn seat_in_page(page: Page, placed: Set<Int>) -> Page {
  frames = page.layout().frames()
  Page {
    ..page,
    panels: List.filled_by(
      page.panels.size,
      at => seat_in_panel(page.panels[at], frames[at], placed),
    ),
  }
}

fn seat_in_panel(take panel: Panel, frame: Rect, placed: Set<Int>) -> Panel {
  for turn in 0..panel.speeches.size {
    id = panel.speeches[turn].id
    if placed.has(id) { continue }

    // A later line is only in the way if it has its place already.
    present =
      panel.speeches[..turn + 1] + panel.speeches[turn + 1..].filter(it => placed.has(it.id))
    stage = Panel { id: panel.id, faces: copy panel.faces, speeches: present }
    spot = seating.find_room(stage, frame, id, 0) else continue
    panel.speeches[turn].balloons[0].spot = spot
  }

  panel
}
