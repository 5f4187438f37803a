// Guesses which of her pages, panels and lines each one in a revised script stands for. Each guess
// has an entry for everything in the script, with the position of hers, or none if it's new.
import ./bare_text
import ./comics { Page, Panel }
import ./manuscript { Beat }
import ./names
import ./words { Word }

// A line and a panel, without their staging or anything that's only a way of typing them.
data Saying { name: Text, said: List<Word> }
data Outline { description: Text, sayings: List<Saying> }

// How often each word comes.
data Tally { counts: Map<Text, Int>, total: Int }

// Their likeness is twice `shared` over `total`.
data Candidate { mine: Int, theirs: Int, shared: Int, total: Int }

pub fn pages(mine: [Page], theirs: [List<Beat>]) -> List<Int?> {
  pair(
    mine.map(page => page.panels.map(outline_of_panel)),
    theirs.map(beats => beats.map(outline_of_beat)),
    outlines => outlines.flat_map(words_of_outline),
    (was, now) => was == now,
  )
}

pub fn panels(mine: [Panel], theirs: [Beat]) -> List<Int?> {
  pair(
    mine.map(outline_of_panel),
    theirs.map(outline_of_beat),
    words_of_outline,
    (was, now) => was == now,
  )
}

pub fn lines(mine: Panel, theirs: Beat) -> List<Int?> {
  (before, after) = (outline_of_panel(mine).sayings, outline_of_beat(theirs).sayings)
  pair(before, after, words_of_saying, (was, now) => before[was].name == after[now].name)
}

fn saying(speaker: Str, text: Str) -> Saying {
  Saying { name: names.revision_key(speaker), said: words.parse(text) }
}

fn outline_of_panel(panel: Panel) -> Outline {
  Outline {
    description: bare_text.evenly_spaced(panel.description),
    sayings: panel.speeches.map(speech => saying(speech.speaker, speech.text)),
  }
}

fn outline_of_beat(beat: Beat) -> Outline {
  Outline {
    description: bare_text.evenly_spaced(beat.description),
    sayings: beat.lines.map(line => saying(line.speaker, line.text)),
  }
}

fn words_of_outline(outline: Outline) -> List<Text> {
  bare_text.parted_at_spaces(outline.description) + outline.sayings.flat_map(words_of_saying)
}

fn words_of_saying(it: Saying) -> List<Text> {
  bare_text.parted_at_spaces("{it.name} {words.plain_text(it.said)}")
}

// `will_do` is given the positions of two that are left over, hers first.
fn pair<T: Equal>(
  mine: [T],
  theirs: [T],
  words_of: fn(T) -> List<Text>,
  will_do: fn(Int, Int) -> Bool,
) -> List<Int?> {
  // Nothing of hers is given to two of theirs.
  claim every now, partner in result {
    every other in 0..now { partner is none or result[other] != partner }
  }

  var pairs = Pairs(mine.size, theirs.size)
  pairs.join_each((was, now) => mine[was] == theirs[now])
  before = pairs.mine_left().map(was => (was, tally(words_of(mine[was]))))
  after = pairs.theirs_left().map(now => (now, tally(words_of(theirs[now]))))
  for candidate in most_alike_first(before, after) { pairs.join(candidate.mine, candidate.theirs) }
  pairs.join_each(will_do)
  pairs.partners
}

fn tally(said: [Text]) -> Tally {
  var counts = Map<Text, Int>()
  for word in said { counts.get_or_insert(word, 0) += 1 }
  Tally { counts, total: said.size }
}

// Those that are at least half alike. The sort is stable, so a tie goes to the earliest.
fn most_alike_first(before: [(Int, Tally)], after: [(Int, Tally)]) -> List<Candidate> {
  var found = List<Candidate>()
  for (mine, my_words) in before {
    for (theirs, their_words) in after {
      var shared = 0
      for word, count in my_words.counts {
        shared += min(count, their_words.counts.get(word) else 0)
      }

      total = my_words.total + their_words.total
      if shared > 0 and 4 * shared >= total {
        found.push(Candidate { mine, theirs, shared, total })
      }
    }
  }

  found.sort_with((a, b) => a.shared * b.total > b.shared * a.total)
  found
}

// `partners` has an entry for each of theirs, and `is_taken` for each of hers.
type Pairs { partners: List<Int?>, is_taken: List<Bool> }
  claim every partner in @partners {
    if partner is some(was) { @is_taken.get(was) == true }
  }
  claim every now, partner in @partners {
    every other in 0..now { partner is none or @partners[other] != partner }
  }

fn Pairs.new(mine: Size, theirs: Size) -> Pairs {
  Pairs { partners: List.filled(theirs, none), is_taken: List.filled(mine, false) }
}

fn Pairs.mine_left(self) -> List<Int> {
  List.filled_by(@is_taken.size, was => Int(was)).filter(was => not @is_taken[was])
}

fn Pairs.theirs_left(self) -> List<Int> {
  List.filled_by(@partners.size, now => Int(now)).filter(now => @partners[now] is none)
}

// Does nothing if either has a partner already.
fn Pairs.join(edit self, was: Int, now: Int) {
  if @is_taken[was] or @partners[now] is not none { return }
  @is_taken[was] = true
  @partners[now] = was
}

fn Pairs.join_each(edit self, suits: fn(Int, Int) -> Bool) {
  for was in @mine_left() {
    for now in 0..@partners.size {
      if @partners[now] is none and suits(was, now) {
        @join(was, now)
        break
      }
    }
  }
}
