// Fixes a panel's cuts while the letterer waits for the writer's answer, and reads them back. Each
// line saves its own, so it takes them along when it moves, and drops them when it's typed in.
import ./comics { Panel }
import ./cuts { Cut }
import ./speeches { Speech }

// Whether the writer has been asked about a panel, and for which words.
pub type Status = unasked | nothing_struck | has_cuts(Set<Cut>)

// What one line says about its panel's cuts.
type Entry =
  // Nothing, though another line may have cuts. So says any line that's new or has been typed in.
  | silent
  // The panel was asked about with no word struck. That only counts while every line says so.
  | all_kept
  // She spared the panel's last cut in this line. That counts whatever the other lines say.
  | spared_last
  // She wants the words at these positions cut.
  | struck(positions: List<Int>)

// No word has this position.
const no_word = -1

// These two turn an entry into `Speech.struck` and back. Saved comics have this form, so it stays.
fn saved_form(take entry: Entry) -> List<Int>? {
  match take entry {
    :silent => none
    :all_kept => []
    :spared_last => [no_word]
    :struck(positions) => positions
  }
}

fn entry_in(speech: Speech) -> Entry {
  match speech.struck {
    none => :silent
    some([]) => :all_kept
    some([only]) if only == no_word => :spared_last
    some(positions) => :struck(positions)
  }
}

// If nothing is struck, `spared_in` is the speech in which she spared the last word that was.
pub fn fix(panel: Panel, struck: Set<Cut>, spared_in: Int? = none) -> Panel {
  said = panel.speeches.map(speech => Speech {
    ..speech,
    struck: saved_form(entry_for(speech, struck, spared_in)),
  })

  Panel { ..panel, speeches: said }
}

fn entry_for(speech: Speech, struck: Set<Cut>, spared_in: Int?) -> Entry {
  if struck.is_empty() {
    return if spared_in == speech.id { :spared_last } else { :all_kept }
  }

  positions = cuts.every_cut(speech).filter(cut => struck.has(cut)).map(cut => cut.word)
  if positions.is_empty() { :silent } else { :struck(positions) }
}

pub fn status_of(panel: Panel) -> Status {
  // Nothing is suggested here. Each of these was saved with the line that it's in.
  claim if result is :has_cuts(fixed) {
    not fixed.is_empty() and every cut in fixed {
      any speech in panel.speeches { is_saved_in(speech, cut) }
    }
  }

  // Nor is any left out.
  claim every speech in panel.speeches {
    every word in 0..speech.words().size {
      if speech.struck is some(positions) and positions.has(word) {
        result is :has_cuts(fixed)
          and any cut in fixed { cut.speech == speech.id and cut.word == word }
      }
    }
  }

  is_asked = panel.speeches.any(speech => entry_in(speech) is :struck(_) | :spared_last)
    or panel.speeches.all(speech => entry_in(speech) is :all_kept)
  if not is_asked { return :unasked }
  struck = panel.speeches.flat_map(struck_in)

  // Without this, the second claim takes a long search.
  prove every speech in panel.speeches {
    every cut in struck_in(speech) { struck.has(cut) }
  }

  if struck.is_empty() { :nothing_struck } else { :has_cuts(Set.of(struck)) }
}

pub fn struck_in(speech: Speech) -> List<Cut> {
  claim every cut in result { is_saved_in(speech, cut) }
  claim every word in 0..speech.words().size {
    if speech.struck is some(positions) and positions.has(word) {
      any cut in result { cut.speech == speech.id and cut.word == word }
    }
  }

  :struck(positions) = entry_in(speech) else return []
  cuts.every_cut(speech).filter(cut => positions.has(cut.word))
}

// Whether a cut is a word of this speech, and one that's saved as struck.
spec fn is_saved_in(speech: Speech, cut: Cut) -> Bool {
  cut.speech == speech.id
    and 0 <= cut.word < speech.words().size
    and speech.struck is some(positions)
    and positions.has(cut.word)
}
