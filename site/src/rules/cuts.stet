// Fixes a panel's cuts, and makes them. suggested_cuts.stet proposes them.
import unicode
import ./comics { Panel }
import ./speeches { Speech }
import ./words { Word }

// Marks the line in which she spared a panel's last cut, so that it isn't suggested again.
const no_word = -1

// One word to strike, by its position in its speech.
pub data Cut { speech: Int, word: Int }

// Fixes a panel's cuts, while the letterer waits for the writer's answer. If there are none,
// `spared_in` is the speech in which she spared the last.
pub fn mark(panel: Panel, struck: Set<Cut>, spared_in: Int? = none) -> Panel {
  marked_speeches =
    panel.speeches.map(speech => Speech { ..speech, struck: marks_of(speech, struck, spared_in) })

  Panel { ..panel, speeches: marked_speeches }
}

fn marks_of(speech: Speech, struck: Set<Cut>, spared_in: Int?) -> List<Int>? {
  if struck.is_empty() {
    return if spared_in == speech.id { [no_word] } else { [] }
  }

  positions = every_cut(speech).filter(cut => struck.has(cut)).map(cut => cut.word)
  if positions.is_empty() { none } else { positions }
}

// A panel's fixed cuts, which last while any of its lines has a mark. A panel that was asked about
// with none to offer has an empty list in each line, and that lasts until one of them is typed in.
pub fn marked(panel: Panel) -> Set<Cut>? {
  // Nothing is suggested here. Each of these was saved with the line that it's in.
  claim if result is some(fixed) {
    every cut in fixed {
      any speech in panel.speeches { is_saved_in(speech, cut) }
    }
  }

  // Nor is any left out.
  claim every speech in panel.speeches {
    every word in 0..speech.words().size {
      if speech.struck is some(positions) and positions.has(word) {
        result is some(fixed) and any cut in fixed { cut.speech == speech.id and cut.word == word }
      }
    }
  }

  has_marks = panel.speeches.any(speech => speech.struck?.first() is not none)
  if not has_marks and panel.speeches.any(speech => speech.struck is none) { return none }
  struck = panel.speeches.flat_map(struck_in)

  // Without this, the second claim takes a long search.
  prove every speech in panel.speeches {
    every cut in struck_in(speech) { struck.has(cut) }
  }

  Set.of(struck)
}

pub fn struck_in(speech: Speech) -> List<Cut> {
  claim every cut in result { is_saved_in(speech, cut) }
  claim every word in 0..speech.words().size {
    if speech.struck is some(positions) and positions.has(word) {
      any cut in result { cut.speech == speech.id and cut.word == word }
    }
  }

  every_cut(speech).filter(cut => speech.struck?.has(cut.word) else false)
}

// Whether a cut is a word of this speech, and one that's saved as struck.
spec fn is_saved_in(speech: Speech, cut: Cut) -> Bool {
  cut.speech == speech.id
    and 0 <= cut.word < speech.words().size
    and speech.struck is some(positions)
    and positions.has(cut.word)
}

fn every_cut(speech: Speech) -> List<Cut> {
  List.filled_by(speech.words().size, word => Cut { speech: speech.id, word })
}

pub fn remaining(speech: Speech, struck: Set<Cut>) -> List<Word> {
  claim result == spared(speech.words(), speech.id, struck)
  claim result.all(words.is_whole)

  said = speech.words()
  var kept = List<Word>()
  for at, word in said {
    if not struck.has(Cut { speech: speech.id, word: at }) { kept.push(word) }
  }

  kept
}

// Those of a speech's words that aren't struck.
spec fn spared(said: [Word], speech: Int, struck: Set<Cut>) -> [Word] {
  claim result.size < said.size or result == said

  word = said.last() else return []
  earlier = spared(said[..said.size - 1], speech, struck)
  is_struck = any cut in struck { cut.speech == speech and cut.word == said.size - 1 }
  if is_struck { earlier } else { earlier + [word] }
}

// The panel as it would be if the writer agreed.
pub fn apply(panel: Panel, struck: Set<Cut>) -> Panel {
  claim is_cut(panel, result, struck)

  Panel { ..panel, speeches: panel.speeches.map(speech => shortened(speech, struck)) }
}

// Whether a panel has lost just the words that were struck, and no balloon in it has moved.
pub spec fn is_cut(before: Panel, after: Panel, struck: Set<Cut>) -> Bool {
  after == Panel { ..before, speeches: after.speeches }
    and after.speeches.size == before.speeches.size
    and every turn, speech in before.speeches { is_shortened(speech, after.speeches[turn], struck) }
}

spec fn is_shortened(before: Speech, after: Speech, struck: Set<Cut>) -> Bool {
  kept = spared(before.words(), before.id, struck)
  if kept == before.words() { return after == Speech { ..before, struck: none } }
  speeches.is_rewritten(before, after, after.text)
    and if unicode.nfc(after.text) == after.text { after.words() == kept }
}

pub fn shortened(speech: Speech, struck: Set<Cut>) -> Speech {
  claim is_shortened(speech, result, struck)

  kept = remaining(speech, struck)
  var shorter = Speech { ..speech, struck: none }
  if kept.size < speech.words().size {
    shorter.refill(words.write(kept), splits_left(speech, struck))
  }

  shorter
}

// Where each balloon after the first will start. Comparing the two texts wouldn't tell that, since
// a word may be said twice.
fn splits_left(speech: Speech, struck: Set<Cut>) -> List<Int> {
  kept = every_cut(speech).filter(cut => not struck.has(cut))
  speech.balloons[1..].map(balloon => Int(kept.count(cut => cut.word < balloon.first_word)))
}
