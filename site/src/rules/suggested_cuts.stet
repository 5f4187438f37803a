// Suggests which words a crowded panel could lose.
import unicode
import ./bare_text
import ./comics { Panel }
import ./crowding
import ./cuts { Cut }
import ./geometry { Rect }
import ./lettering
import ./sentences
import ./speeches { Speech }
import ./words { Word }

const fillers: List<Text> = [
  "absolutely", "actually", "basically", "certainly", "completely", "definitely", "honestly",
  "just", "literally", "quite", "really", "simply", "totally", "very",
]

// What costs the writer least comes first.
type Loss = filler | middle_sentence | opening_sentence

data Proposal { loss: Loss, cuts: List<Cut> }

// Strikes the cheapest words until the panel fits, or there's nothing more to offer. It spares
// emphasis, questions, and each speech's last sentence, apart from the fillers in them.
pub fn suggest(panel: Panel, frame: Rect) -> Set<Cut> {
  claim every cut in result { is_plain_word_in(panel, cut) }

  var taken = List<Proposal>()
  var areas = panel.speeches.map(speech => area_after(taken, speech, frame))
  for proposal in cheapest_first(panel) {
    if fits(areas, frame) { break }
    taken.push(proposal)
    turn = turn_of(proposal, panel)
    areas[turn] = area_after(taken, panel.speeches[turn], frame)
  }

  // The last cut may have been large enough to spare some of the others.
  for at in reverse 0..taken.size {
    invariant spare_emphasis(taken, panel)

    proposal = taken.remove(at)
    turn = turn_of(proposal, panel)
    cut_area = replace(edit areas[turn], area_after(taken, panel.speeches[turn], frame))
    if not fits(areas, frame) {
      taken.insert(at, proposal)
      areas[turn] = cut_area
    }
  }

  words_of(taken)
}

fn cheapest_first(panel: Panel) -> List<Proposal> {
  claim spare_emphasis(result, panel)

  panel.speeches.flat_map(proposals).sorted_by(proposal => Int(proposal.loss))
}

spec fn spare_emphasis(offered: [Proposal], panel: Panel) -> Bool {
  every proposal in offered {
    every cut in proposal.cuts { is_plain_word_in(panel, cut) }
  }
}

spec fn is_plain_word_in(panel: Panel, cut: Cut) -> Bool {
  any speech in panel.speeches { is_plain_word_of(speech, cut) }
}

// Whether a cut is a word of this speech, and one with no bold letter.
spec fn is_plain_word_of(speech: Speech, cut: Cut) -> Bool {
  cut.speech == speech.id
    and speech.words().get(cut.word) is some(word)
    and every letter in word.letters { not letter.is_bold }
}

fn fits(areas: [Int], frame: Rect) -> Bool {
  crowding.percent_of(frame, areas.sum()) <= crowding.limit
}

fn area_after(taken: [Proposal], speech: Speech, frame: Rect) -> Int {
  struck = words_of(taken.filter(proposal => proposal.cuts[0].speech == speech.id))
  crowding.area_of(lettering.letter_speech(cuts.shortened(speech, struck), frame))
}

// The one speech that a proposal shortens, which is all that has to be measured again.
fn turn_of(proposal: Proposal, panel: Panel) -> Int {
  panel.speeches.find_where(speech => speech.id == proposal.cuts[0].speech)
    else panic("it's from this panel")
}

fn words_of(taken: [Proposal]) -> Set<Cut> { Set.of(taken.flat_map(proposal => proposal.cuts)) }

fn proposals(speech: Speech) -> List<Proposal> {
  claim every proposal in result {
    every cut in proposal.cuts { is_plain_word_of(speech, cut) }
  }

  said = speech.words()
  var found = List<Proposal>(), start = 0
  for at, word in said {
    invariant every proposal in found {
      every cut in proposal.cuts { is_plain_word_of(speech, cut) }
    }

    if at > start and is_filler(word, said[at - 1], said.get(at + 1)) {
      found.push(Proposal { loss: :filler, cuts: [Cut { speech: speech.id, word: at }] })
    }

    if at + 1 == said.size or not sentences.are_parted_after(said, at) { continue }
    sentence = said[start..at + 1]
    if not sentence.any(it => it.has_emphasis() or it.asks()) {
      found.push(Proposal {
        loss: if start == 0 { :opening_sentence } else { :middle_sentence },
        cuts: List.filled_by(sentence.size, offset => Cut {
          speech: speech.id,
          word: start + offset,
        }),
      })
    }

    start = at + 1
  }

  // A later sentence may lean on an earlier one, so it goes first.
  found.reversed()
}

fn is_filler(word: Word, previous: Word, next: read Word?) -> Bool {
  fillers.has(word.text())
    and not word.has_emphasis()
    and not keeps_filler_after(previous)
    and not (next is some(following) and keeps_filler_before(following))
}

// After such a word a filler does some work, as in "the very end" or "isn't just a rock".
fn keeps_filler_after(word: Word) -> Bool {
  match bare_text.parted_at_punctuation(word.text()) {
    [.., "never" | "cannot"] => true
    [.., stem, "t"] => stem.ends_with("n")
    // These have to run straight on, unlike the "not" of "ready or not, just come".
    [.., "a" | "an" | "the" | "not"] =>
      word.letters.last() is some(last) and unicode.is_letter(last.char)
    else => false
  }
}

// So it does before such a word, as in "just and merciful" or "thank you very much".
fn keeps_filler_before(word: Word) -> Bool {
  bare_text.parted_at_punctuation(word.text()) is ["and" | "or" | "much", ..]
}
