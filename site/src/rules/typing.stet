// Follows the keys that are typed at one place in a speech. Each is applied to the speech as it was
// before the first, so a split outlasts the moment when a word or a space is gone to be retyped.
import ./speeches { Speech, Untouched }
import ./words

// Changing more words than this across a split is a fresh start, which ends the run.
const longest_slip = 3

// `caret` counts the bytes of `typed`'s text that are before it.
pub type Run {
  pub readonly start: Speech,
  pub readonly typed: Speech,
  caret: Int,
  untouched: Untouched,
}
  claim @start.id == @typed.id

// The run that an edit is part of, which goes on from `earlier` if it's at the same place.
pub fn after_edit(speech: Speech, text: Str, caret: Int, earlier: Run?) -> Run {
  claim speeches.is_rewritten(result.start, result.typed, text)
  claim starts_fairly(result, speech, earlier)
  claim if text.size < speech.text.size { speeches.is_rewritten(speech, result.typed, text) }

  var start = copy speech, untouched = untouched_by(speech, text, caret)
  if earlier is some(run) and run.typed == speech and run.goes_on_to(text, caret) {
    by_both = Untouched {
      leading: min(untouched.leading, run.untouched.leading),
      trailing: min(untouched.trailing, run.untouched.trailing),
    }

    if not is_fresh_start(run.start, by_both) { (start, untouched) = (run.start, by_both) }
  }

  var typed = copy start
  typed.rewrite(text, untouched: untouched)
  Run { start, typed, caret, untouched }
}

// A run only reaches back past the speech as it stands if nothing but that run has changed it.
pub spec fn starts_fairly(run: Run, speech: Speech, earlier: Run?) -> Bool {
  run.start == speech
    or (earlier is some(last) and last.typed == speech and last.start == run.start)
}

// Typing and Backspace leave what's after the caret, and Delete leaves what's before it.
fn Run.goes_on_to(self, text: Str, caret: Int) -> Bool {
  if @typed.text.is_blank() { return false }
  @typed.text[@caret..] == text[caret..] or @typed.text[..@caret] == text[..caret]
}

// An edit ends at the caret, which tells one "No." from the next.
fn untouched_by(speech: Speech, text: Str, caret: Int) -> Untouched {
  (before, after) = (words.spellings(speech.text), words.spellings(text))
  trailing = min(shared_start(before.reversed(), after.reversed()), words.parse(text[caret..]).size)
  leading = shared_start(before[..before.size - trailing], after[..after.size - trailing])
  Untouched { leading, trailing }
}

fn shared_start(a: [Text], b: [Text]) -> Size {
  var count: Size = 0
  while count < min(a.size, b.size) and a[count] == b[count] { count += 1 }
  count
}

fn is_fresh_start(speech: Speech, untouched: Untouched) -> Bool {
  (from, to) = (untouched.leading, speech.words().size - untouched.trailing)
  to - from > longest_slip and speech.balloons.any(balloon => from < balloon.first_word < to)
}
