// Makes cuts, which takes struck words out of their speeches. suggested_cuts.stet proposes them,
// and fixed_cuts.stet keeps them until the writer agrees.
import unicode
import ./comics { Panel }
import ./speeches { Speech }
import ./words { Word }

// One word to strike, by its position in its speech.
pub data Cut { speech: Int, word: Int }

pub fn every_cut(speech: Speech) -> List<Cut> {
  List.filled_by(speech.words().size, word => Cut { speech: speech.id, word })
}

pub fn remaining(speech: Speech, struck: Set<Cut>) -> List<Word> {
  claim result == spared(speech.words(), speech.id, struck)
  claim result.all(words.is_whole)

  said = speech.words()
  var kept = List<Word>()
  for at, word in said {
    if not struck.has(Cut { speech: speech.id, word: at }) { kept.push(word) }
  }

  kept
}

// Those of a speech's words that aren't struck.
spec fn spared(said: [Word], speech: Int, struck: Set<Cut>) -> [Word] {
  claim result.size < said.size or result == said

  word = said.last() else return []
  earlier = spared(said[..said.size - 1], speech, struck)
  is_struck = any cut in struck { cut.speech == speech and cut.word == said.size - 1 }
  if is_struck { earlier } else { earlier + [word] }
}

// The panel as it would be if the writer agreed.
pub fn apply(panel: Panel, struck: Set<Cut>) -> Panel {
  claim is_cut(panel, result, struck)

  Panel { ..panel, speeches: panel.speeches.map(speech => shortened(speech, struck)) }
}

// Whether a panel has lost just the words that were struck, and no balloon in it has moved.
pub spec fn is_cut(before: Panel, after: Panel, struck: Set<Cut>) -> Bool {
  after == Panel { ..before, speeches: after.speeches }
    and after.speeches.size == before.speeches.size
    and every turn, speech in before.speeches { is_shortened(speech, after.speeches[turn], struck) }
}

spec fn is_shortened(before: Speech, after: Speech, struck: Set<Cut>) -> Bool {
  kept = spared(before.words(), before.id, struck)
  if kept == before.words() { return after == Speech { ..before, struck: none } }
  speeches.is_rewritten(before, after, after.text)
    and if unicode.nfc(after.text) == after.text { after.words() == kept }
}

pub fn shortened(speech: Speech, struck: Set<Cut>) -> Speech {
  claim is_shortened(speech, result, struck)

  kept = remaining(speech, struck)
  var shorter = Speech { ..speech, struck: none }
  if kept.size < speech.words().size {
    shorter.refill(words.write(kept), splits_left(speech, struck))
  }

  shorter
}

// Where each balloon after the first will start. Comparing the two texts wouldn't tell that, since
// a word may be said twice.
fn splits_left(speech: Speech, struck: Set<Cut>) -> List<Int> {
  kept = every_cut(speech).filter(cut => not struck.has(cut))
  speech.balloons[1..].map(balloon => Int(kept.count(cut => cut.word < balloon.first_word)))
}
