// Follows the keys that are typed at one place in a speech. Most are applied to the speech as it
// was before the first, so a split outlasts the moment when a word or a space is gone to be
// retyped. One that would wrongly bring a balloon back, or move a word, is applied to the speech as
// it stands.
import ./speeches { Ends, Speech, spots_of }
import ./words

// Changing more words than this across a split is a fresh start, which ends the run.
const longest_slip = 3

// `caret` counts the bytes of `typed`'s text that are before it. A *stump* is a word after the
// caret that has lost its beginning.
pub type Run {
  pub readonly start: Speech,
  pub readonly typed: Speech,
  caret: Int,
  untouched: Ends,
  surviving: Ends,
  is_at_stump: Bool,
}
  claim speeches.is_rewritten(@start, @typed, @typed.text)

// The run that an edit is part of, which goes on from `earlier` if it's at the same place.
pub fn after_edit(speech: Speech, text: Str, caret: Int, earlier: Run?) -> Run {
  claim speeches.is_rewritten(result.start, result.typed, text)
  claim starts_fairly(result, speech, earlier)
  claim if text.size < speech.text.size { speeches.is_rewritten(speech, result.typed, text) }

  untouched = untouched_by(speech, text, caret)
  surviving = surviving_after(speech, text, caret, untouched)
  var is_at_stump = speech.text.strip_suffix(text[caret..]) is some(before)
    and is_mid_word(speech.text, before.size)
  if earlier is some(run) and run.typed == speech and run.goes_on_to(text, caret) {
    if speech.text[run.caret..] == text[caret..] { is_at_stump = run.is_at_stump }
    by_both = least(untouched, run.untouched)
    if not is_fresh_start(run.start, by_both) {
      return Run {
        start: run.start,
        typed: run.after_key(text, caret, by_both, surviving),
        caret,
        untouched: by_both,
        surviving: least(surviving, run.surviving),
        is_at_stump,
      }
    }
  }

  typed = rewritten(speech, text, untouched, surviving)
  Run { start: speech, typed, caret, untouched, surviving, is_at_stump }
}

// `by_key` has the words that survive this key, which may include some that the run has typed.
fn Run.after_key(self, text: Str, caret: Int, untouched: Ends, by_key: Ends) -> Speech {
  claim speeches.is_rewritten(@start, result, text)
  claim if text.size < @typed.text.size { speeches.is_rewritten(@typed, result, text) }

  surviving = least(by_key, @surviving)
  if text.size < @typed.text.size {
    // Going back to the start gives a word its own balloon again, after it ran into another word.
    if word_count(text) <= surviving.leading + surviving.trailing {
      replayed = rewritten(@start, text, untouched, surviving)
      if replayed.has_only_balloons_of(@typed) { return replayed }
    }
  } else if text == @start.text or not @joins_next_word(text, caret) {
    return rewritten(@start, text, untouched, surviving)
  }

  typed = rewritten(@typed, text, untouched, by_key)
  proof speeches.thins_twice(
    spots_of(typed.balloons),
    spots_of(@typed.balloons),
    spots_of(@start.balloons),
  )
  typed
}

// Whether what's typed belongs with the word after the caret. That's so of letters that are typed
// against any word, and even of a space if that word is a stump.
fn Run.joins_next_word(self, text: Str, caret: Int) -> Bool {
  count = word_count(@typed.text)
  if is_mid_word(text, caret) and word_count(text) == count { return true }
  is_run_together = @surviving.leading + @surviving.trailing > count
  @is_at_stump and not is_run_together
}

fn rewritten(take speech: Speech, text: Str, untouched: Ends, surviving: Ends) -> Speech {
  claim speeches.is_rewritten(old speech, result, text)

  speech.rewrite(text, untouched: untouched, surviving: surviving)
  speech
}

fn least(a: Ends, b: Ends) -> Ends {
  Ends { leading: min(a.leading, b.leading), trailing: min(a.trailing, b.trailing) }
}

fn word_count(text: Str) -> Size { words.parse(text).size }

fn is_mid_word(text: Str, at: Int) -> Bool {
  word_count(text[..at]) + word_count(text[at..]) > word_count(text)
}

// A run only reaches back past the speech as it stands if nothing but that run has changed it.
pub spec fn starts_fairly(run: Run, speech: Speech, earlier: Run?) -> Bool {
  run.start == speech
    or (earlier is some(last) and last.typed == speech and last.start == run.start)
}

// Typing and Backspace leave what's after the caret, and Delete leaves what's before it.
fn Run.goes_on_to(self, text: Str, caret: Int) -> Bool {
  if @typed.text.is_blank() { return false }
  @typed.text[@caret..] == text[caret..] or @typed.text[..@caret] == text[..caret]
}

// An edit ends at the caret, which tells one "No." from the next.
fn untouched_by(speech: Speech, text: Str, caret: Int) -> Ends {
  (before, after) = (words.spellings(speech.text), words.spellings(text))
  trailing = min(shared_start(before.reversed(), after.reversed()), word_count(text[caret..]))
  leading = shared_start(before[..before.size - trailing], after[..after.size - trailing])
  Ends { leading, trailing }
}

// The words that still have a letter before the edit, and those that have one after it.
fn surviving_after(speech: Speech, text: Str, caret: Int, untouched: Ends) -> Ends {
  rest = if speech.text.ends_with(text[caret..]) { text[caret..] } else { "" }
  (before, after) = (speech.text[..speech.text.size - rest.size], text[..text.size - rest.size])
  shared = after.first_bytes(shared_start(before.bytes, after.bytes))
  (leading, trailing) = (word_count(shared), word_count(rest))

  // Words that replace a selection may begin like the old ones by chance.
  is_sure = shared == before or shared == after or leading + trailing > word_count(text)
  Ends { leading: if is_sure { leading } else { min(leading, untouched.leading) }, trailing }
}

fn shared_start<T: Equal>(a: [T], b: [T]) -> Size {
  var count: Size = 0
  while count < min(a.size, b.size) and a[count] == b[count] { count += 1 }
  count
}

fn is_fresh_start(speech: Speech, untouched: Ends) -> Bool {
  (from, to) = (untouched.leading, speech.words().size - untouched.trailing)
  to - from > longest_slip and speech.balloons.any(balloon => from < balloon.first_word < to)
}
