// A speech is what the writer wrote, and how the letterer has set it. The words are kept once, in
// its text. Its balloons only say where to cut that, so they can't disagree with it.
import diff
import json { Json }
import ./layouts { Spot }
import ./pieces
import ./stacks { Stack }
import ./words { Word }

pub table Voice | label: Str  | has_tail: Bool {
  spoken        | "Speech"    | true
  whisper       | "Whisper"   | true
  thought       | "Thought"   | true
  narration     | "Narration" | false
}

Voice is Json

pub fn Voice.is_aloud(self) -> Bool { self is :spoken | :whisper }

// `first_word` counts from the start of the speech, and `breaks` from the start of the balloon.
pub data Balloon is Json {
  first_word: Size = 0,
  spot: Spot = layouts.middle,
  breaks: List<Int> = [],
  is_hand_stacked: Bool = false,
}

pub type Balloons = List<Balloon> where it.size >= 1

// `tail` is where the letterer has put the tail's tip. Until she does, it follows the speaker's
// face.
pub data Speech is Json {
  key id: Int,
  speaker: Text,
  text: Text = "",
  voice: Voice = :spoken,
  balloons: Balloons = [Balloon {}],
  tail: Spot? = none,
  // Its part in its panel's fixed cuts, as a `fixed_cuts.Entry` in saved form. Other files only
  // set it to none, which drops them.
  struck: List<Int>? = none,
  // Whether a revised script has changed or added it, since she last cleared the marks.
  is_revised: Bool = false,
}

pub fn Speech.new(id: Int, speaker: Str, text: Str) -> Speech {
  var speech = Speech { id, speaker }
  speech.rewrite(text)
  speech
}

pub fn Speech.is_unplaced(self) -> Bool { @text.is_blank() and @balloons == [Balloon {}] }

pub fn Speech.words(self) -> List<Word> { words.parse(@text) }

pub fn Speech.words_by_balloon(self) -> List<List<Word>> {
  claim result.flat_map(part => part) == @words() and result.size == @balloons.size

  pieces.cut(@words(), @balloons[1..].map(balloon => Int(balloon.first_word)))
}

// The saved breaks are only trusted if they still make an oval of these words.
pub fn Balloon.stack(self, said: [Word]) -> Stack {
  claim result.lines.flat_map(line => line) == said and stacks.bulges(result.lines)
  claim stacks.encloses(result.half_width, result.half_height, result.lines)

  stacks.with_breaks(said, @breaks) else stacks.best(said)
}

pub spec fn spots_of(balloons: [Balloon]) -> [Spot] { balloons.map(balloon => balloon.spot) }

// Whether `after` is `before` with some spots left out, or none, and the rest in the same order.
pub spec fn is_thinned(after: [Spot], before: [Spot]) -> Bool {
  claim if result { after.size < before.size or after == before }

  last = before.last() else return after.size == 0
  is_thinned(after, before[..before.size - 1])
    or (after.last() == last and is_thinned(after[..after.size - 1], before[..before.size - 1]))
}

pub proof fn thins_twice(last: [Spot], middle: [Spot], first: [Spot]) {
  require is_thinned(last, middle) and is_thinned(middle, first)
  claim is_thinned(last, first)

  if first.size == 0 { return }
  rest = first[..first.size - 1]
  if is_thinned(middle, rest) {
    thins_twice(last, middle, rest)
  } else if is_thinned(last, middle[..middle.size - 1]) {
    thins_twice(last, middle[..middle.size - 1], rest)
  } else {
    thins_twice(last[..last.size - 1], middle[..middle.size - 1], rest)
  }
}

// Whether each of its balloons stands where one of `other`'s does, in the same order.
pub fn Speech.has_only_balloons_of(self, other: Speech) -> Bool {
  claim if result { is_thinned(spots_of(@balloons), spots_of(other.balloons)) }

  var found = 0
  for at, balloon in other.balloons {
    invariant is_thinned(spots_of(@balloons[..found]), spots_of(other.balloons[..at]))

    if @balloons.get(found)?.spot == balloon.spot { found += 1 }
  }

  found == @balloons.size
}

// Whether a speech has this text now, and those of its balloons that are left haven't moved.
pub spec fn is_rewritten(before: Speech, after: Speech, text: Str) -> Bool {
  after.text == text
    and after == Speech { ..before, text: after.text, balloons: after.balloons, struck: none }
    and is_thinned(spots_of(after.balloons), spots_of(before.balloons))
}

// Whether one balloon has these breaks now, and nothing else has changed.
pub spec fn is_restacked(before: Speech, after: Speech, part: Int, breaks: [Int]) -> Bool {
  replaces_balloons(before, after, part, 1, 1)
    and after.balloons[part].breaks == breaks
    and starts_alike(before.balloons[part], after.balloons[part])
}

// Whether a balloon has stayed put, and a new one after it starts `count` words later.
pub spec fn is_split(before: Speech, after: Speech, part: Int, count: Int) -> Bool {
  replaces_balloons(before, after, part, 1, 2)
    and starts_alike(before.balloons[part], after.balloons[part])
    and after.balloons[part + 1].first_word == before.balloons[part].first_word + count
}

// Whether a balloon has stayed put, and the one after it has gone.
pub spec fn is_joined(before: Speech, after: Speech, part: Int) -> Bool {
  replaces_balloons(before, after, part, 2, 1)
    and starts_alike(before.balloons[part], after.balloons[part])
}

// Whether nothing has changed but where one balloon is.
pub spec fn moves_only(before: Speech, after: Speech, part: Int) -> Bool {
  after == before
    or (replaces_balloons(before, after, part, 1, 1)
      and after.balloons[part]
        == Balloon { ..before.balloons[part], spot: after.balloons[part].spot })
}

// Whether all that's changed is that `removed` balloons, from number `part` on, became `added`.
pub spec fn replaces_balloons(
  before: Speech,
  after: Speech,
  part: Int,
  removed: Size,
  added: Size,
) -> Bool {
  after == Speech { ..before, balloons: after.balloons }
    and 0 <= part <= before.balloons.size - removed
    and after.balloons.size == before.balloons.size - removed + added
    and every at, balloon in before.balloons {
      if at < part {
        after.balloons[at] == balloon
      } else if at >= part + removed {
        after.balloons[at - removed + added] == balloon
      }
    }
}

spec fn starts_alike(a: Balloon, b: Balloon) -> Bool {
  a.first_word == b.first_word and a.spot == b.spot
}

// A count of a speech's first words, and one of its last.
pub data Ends { leading: Size = 0, trailing: Size = 0 }

// Changes the words. Each split stays between the words that it was between, and a balloon whose
// words have all gone goes too. `untouched` has the words that the edit is known to have left
// alone, and `surviving` those that it's known to have left some letters of.
pub fn Speech.rewrite(edit self, text: Str, untouched: Ends = Ends {}, surviving: Ends = Ends {}) {
  claim is_rewritten(old self, self, text)

  (before, after) = (touched(@text, untouched), touched(text, untouched))
  changes = diff.items(before, after)
  compared = @balloons[1..].map(balloon => {
    position = balloon.first_word - untouched.leading
    if position >= before.size { return balloon.first_word - before.size + after.size }
    if position <= 0 { return Int(balloon.first_word) }
    untouched.leading + min(follow(position, changes), after.size)
  })

  // A surviving word stays in its balloon, whatever it now looks like. Two that have run together
  // go by the first.
  count = untouched.leading + after.size + untouched.trailing
  new_words_end = max(count - surviving.trailing, surviving.leading)
  cuts = List.filled_by(compared.size, at => {
    first = Int(@balloons[at + 1].first_word)
    if first < surviving.leading { return first }
    shifted = first - before.size + after.size
    if shifted > new_words_end {
      shifted
    } else {
      compared[at].clamp(surviving.leading, new_words_end)
    }
  })

  @refill(text, cuts)
}

fn touched(text: Str, untouched: Ends) -> List<Text> {
  all = words.spellings(text)
  copy all[untouched.leading..all.size - untouched.trailing]
}

// Changes the words, given where in them each balloon after the first now starts.
pub fn Speech.refill(edit self, text: Str, cuts: [Int]) {
  require cuts.size == @balloons.size - 1
  claim is_rewritten(old self, self, text)

  // A balloon only goes if it's left with no words.
  claim if pieces.cut(words.parse(text), cuts) returns parts {
    @balloons.size == max(parts.count(part => part.size > 0), 1)
  }

  parts_before = @words_by_balloon()
  parts_after = pieces.cut(words.parse(text), cuts)
  var kept = List<Balloon>(), first_word: Size = 0
  for at, part in parts_after {
    invariant kept.size == parts_after[..at].count(done => done.size > 0)
    invariant is_thinned(spots_of(kept), spots_of(@balloons[..at]))
    invariant at == 0 or is_thinned([@balloons[0].spot], spots_of(@balloons[..at]))

    if part.is_empty() { continue }
    breaks = breaks_after_edit(@balloons[at], parts_before[at], part)
    kept.push(Balloon { ..@balloons[at], first_word, breaks })
    first_word += part.size
  }

  if kept.is_empty() { kept.push(Balloon { spot: @balloons[0].spot }) }
  @balloons = kept
  @text = text
  @struck = none
}

// Where a cut before the word at `position` belongs after an edit. New words that are typed at the
// cut go to the earlier balloon.
fn follow(position: Int, changes: [diff.ItemChange]) -> Int {
  var drift = 0
  for change in changes {
    :same(before, after) = change else continue
    if before == position { return after }
    if before > position { return min(position + drift, after) }
    drift = after - before
  }

  position + drift
}

// A shape that the letterer chose is kept as nearly as the new words allow.
fn breaks_after_edit(balloon: Balloon, before: [Word], after: [Word]) -> List<Int> {
  if after == before { return balloon.breaks }
  if balloon.is_hand_stacked {
    if after.size == before.size and stacks.with_breaks(after, balloon.breaks) is not none {
      return balloon.breaks
    }

    for stack in stacks.alternatives(after) {
      if stack.breaks.size == balloon.breaks.size { return stack.breaks }
    }
  }

  stacks.best(after).breaks
}

pub fn Speech.restack(edit self, part: Int, breaks: [Int]) {
  claim is_restacked(old self, self, part, breaks)

  @balloons[part].breaks = breaks
  @balloons[part].is_hand_stacked = true
}

// Leaves a balloon its first `count` words, and gives the rest to a new one in the same spot.
pub fn Speech.split(edit self, part: Int, count: Size) {
  claim is_split(old self, self, part, count)

  said = @words_by_balloon()[part]
  (first_word, spot) = (@balloons[part].first_word, @balloons[part].spot)
  @balloons[part] = Balloon { first_word, spot, breaks: stacks.best(said[..count]).breaks }
  rest = Balloon { first_word: first_word + count, spot, breaks: stacks.best(said[count..]).breaks }
  @balloons.insert(part + 1, rest)
}

// Gives a balloon the words of the one after it.
pub fn Speech.join(edit self, part: Int) {
  require 0 <= part < @balloons.size - 1
  claim is_joined(old self, self, part)

  _ = @balloons.remove(part + 1)
  @balloons[part].breaks = stacks.best(@words_by_balloon()[part]).breaks
  @balloons[part].is_hand_stacked = false
}
