// Writes the note that asks the writer for cuts, and fixes and makes those that it asks for.
import ./comics { Comic, Page, Panel, Place }
import ./crowding
import ./cuts { Cut }
import ./fixed_cuts { Status }
import ./geometry { Rect }
import ./lettering
import ./names
import ./speeches { Speech }
import ./suggested_cuts
import ./words { Word }

// A crowded panel, and the words that the letterer would like to lose from it.
pub data Request { place: Place, panel: Panel, frame: Rect, struck: Set<Cut> }

pub fn requests(comic: Comic) -> List<Request> {
  var found = List<Request>()
  for index, page in comic.pages {
    for at, scene in lettering.letter_page(page) {
      if not crowding.is_crowded(scene) { continue }
      (panel, frame) = (page.panels[at], scene.frame)
      found.push(Request {
        place: Place { page: index, panel: at },
        panel,
        frame,
        struck: cuts_to_show(panel, frame),
      })
    }
  }

  found
}

fn cuts_to_show(panel: Panel, frame: Rect) -> Set<Cut> {
  match fixed_cuts.status_of(panel) {
    :unasked => suggested_cuts.suggest(panel, frame)
    :nothing_struck => Set()
    :has_cuts(fixed) => fixed
  }
}

pub fn Request.heading(self) -> Text { "Page {@place.page + 1}, panel {@place.panel + 1}" }

// It's unasked until she has copied the note, or struck or spared one of its words.
pub fn Request.status(self) -> Status { fixed_cuts.status_of(@panel) }

pub fn Request.percent_after(self) -> Int {
  crowding.percent(lettering.letter_panel(cuts.apply(@panel, @struck), @frame))
}

// The panel with one more word struck, or with that word spared if it was struck already.
pub fn Request.toggled(self, cut: Cut) -> Panel {
  var struck = copy @struck
  if struck.has(cut) { _ = struck.swap_remove(cut) } else { struck.add(cut) }
  fixed_cuts.fix(@panel, struck, spared_in: cut.speech)
}

// Fixes the cuts that a note asks for.
pub fn fix_cuts(edit comic: Comic, asked: [Request]) {
  for request in asked {
    if request.status() is not :unasked { continue }
    comic.panel_at(request.place) = fixed_cuts.fix(request.panel, request.struck)
  }
}

// Makes the fixed cuts in each panel that's still as its request found it.
pub fn make_cuts(edit comic: Comic, agreed: [Request]) {
  claim comics.has_same_staging(old comic, comic)
  claim every at, page in old comic.pages {
    every number, panel in page.panels { is_granted(panel, comic.pages[at].panels[number], agreed) }
  }

  // A panel with no word struck keeps everything, so it still counts as asked if it did.
  claim every at, page in old comic.pages {
    every number, panel in page.panels {
      has_struck_word(panel) or comic.pages[at].panels[number] == panel
    }
  }

  comic.pages = comic.pages.map(page => Page {
    ..page,
    panels: page.panels.map(panel => after_cuts(panel, agreed)),
  })
}

fn after_cuts(panel: Panel, agreed: [Request]) -> Panel {
  claim is_granted(panel, result, agreed)

  if not agreed.any(request => request.panel == panel) { return panel }
  :has_cuts(fixed) = fixed_cuts.status_of(panel) else return panel
  cuts.apply(panel, fixed)
}

spec fn is_granted(before: Panel, after: Panel, agreed: [Request]) -> Bool {
  :has_cuts(fixed) = fixed_cuts.status_of(before) else return after == before
  if agreed.any(it => it.panel == before) {
    cuts.is_cut(before, after, fixed)
  } else {
    after == before
  }
}

spec fn has_struck_word(panel: Panel) -> Bool {
  any speech in panel.speeches {
    any word in 0..speech.words().size { speech.struck is some(positions) and positions.has(word) }
  }
}

pub fn write(title: Str, wanted: [Request]) -> Text {
  subject = if title.is_blank() { "Lettering note" } else { "Lettering note for “{title.trim()}”" }
  problem =
    "{wanted.size.with_noun("panel has", "panels have")} more dialogue than the art has room for."
  aim = "I’d like to keep the balloons to {crowding.limit}% of a panel without shrinking the type."
  "{subject}\n\n{problem} {aim} Would these cuts work for you?\n\n{wanted.map(paragraph).join("\n\n")}"
}

fn paragraph(request: Request) -> Text {
  scene = lettering.letter_panel(request.panel, request.frame)
  var lines: List<Text> = [
    "{request.heading()} ({count_of(scene.word_count())}, {crowding.percent(scene)}% of the panel)",
  ]
  for speech in request.panel.speeches {
    phrases = struck_phrases(speech, request.struck).map(phrase => "“{words.quote(phrase)}”")
    if phrases.is_empty() { continue }
    kept = cuts.remaining(speech, request.struck)
    lines.push("- {names.display_name(speech.speaker)}: cut {phrases.join(" and ")}")
    lines.push(
      if kept.is_empty() {
        "  That’s the whole line."
      } else {
        "  It would read: “{words.quote(kept)}”"
      }
    )
  }

  lines.push(
    outcome(request.struck.size, scene.word_count() - request.struck.size, request.percent_after())
  )
  lines.join("\n")
}

// Each run of struck words.
fn struck_phrases(speech: Speech, struck: Set<Cut>) -> List<List<Word>> {
  var phrases = List<List<Word>>()
  for at, word in speech.words() {
    if not struck.has(Cut { speech: speech.id, word: at }) { continue }
    if not struck.has(Cut { speech: speech.id, word: at - 1 }) { phrases.push([]) }
    phrases[phrases.size - 1].push(word)
  }

  phrases
}

fn outcome(saved: Int, left: Int, percent: Int) -> Text {
  saving = "That saves {count_of(saved)} and brings it to {percent}%."
  if percent <= crowding.limit { return saving }
  excess = (left * (percent - crowding.limit)).ceil_div(percent)
  if saved == 0 {
    "Could you lose about {count_of(excess)}?"
  } else {
    "{saving} Could you find about {excess} more?"
  }
}

fn count_of(number: Int) -> Text { number.with_noun("word", "words") }

expect outcome(5, 30, 35) == "That saves 5 words and brings it to 35%."
expect outcome(0, 40, 50) == "Could you lose about 12 words?"
expect outcome(1, 40, 36) == "That saves 1 word and brings it to 36%. Could you find about 2 more?"
