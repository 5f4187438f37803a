// What a line's markup means, for the claims in words.stet. None of this is built, and it shares no
// code with the reader that it judges.
//
// It covers *tidy* lines. In those, one or two stars open a phrase and as many close it, both
// touching its words. If either end is inside a word, the phrase is within that word. Any other
// star or backslash has a backslash before it.
import unicode
import ./words { Letter }

// What the latest character was. A line that has become untidy stays so.
pub type Latest = letter | space | escape | opening | half_closing | closing | untidy

// A phrase is `confined` if it was opened inside a word, and `spread` once it has a space.
pub type Reach = free | confined | spread

// `stars` is how many opened the phrase that's being read, or 0 outside one. `is_in_word` says
// whether the latest letter or space is one that stars can be inside a word with.
pub spec data State { latest: Latest, stars: Int, reach: Reach, is_in_word: Bool }

// The words that a space has ended, and the letters since then.
pub spec data Parted { ended: [[Letter]], open: [Letter] }

pub spec fn is_tidy(chars: [Char]) -> Bool {
  state_after(chars).stars == 0 and state_after(chars).latest is :letter | :space | :closing
}

// The words of a tidy line, each as its letters.
pub spec fn words_in(chars: [Char]) -> [[Letter]] { words_of(letters_in(chars)) }

// A letter is bold just if it's inside a phrase.
pub spec fn letters_in(chars: [Char]) -> [Letter] {
  char = chars.last() else return []
  before = letters_in(chars[..chars.size - 1])
  if state_after(chars).latest is not :letter | :space { return before }
  before + [Letter { char, is_bold: state_after(chars).stars > 0 }]
}

pub spec fn state_after(chars: [Char]) -> State {
  claim 0 <= result.stars <= 2
  claim if result.latest is :letter | :space | :escape {
    result.is_in_word == (chars.last() is some(last) and is_of_word(last))
      and (result.stars > 0 or result.reach == :free)
      and (result.latest != :space or result.reach != :confined)
  }

  char = chars.last()
    else return State { latest: :space, stars: 0, reach: :free, is_in_word: false }
  step(state_after(chars[..chars.size - 1]), char)
}

pub spec fn step(state: State, char: Char) -> State {
  follows_inner_stars =
    state.is_in_word and is_of_word(char) and state.latest is :opening | :closing
  latest: Latest = match state.latest {
    :escape => if char is '*' | '\\' { :letter } else { :untidy }
    _ if char == '*' => return after_star(state)
    :untidy | :half_closing => :untidy
    :opening if parts_words(char) => :untidy
    :closing if follows_inner_stars and state.reach == :spread => :untidy
    :letter if parts_words(char) and state.reach == :confined => :untidy
    else => if char == '\\' { :escape } else if parts_words(char) { :space } else { :letter }
  }

  reach: Reach = if state.stars == 0 {
    :free
  } else if follows_inner_stars {
    :confined
  } else if parts_words(char) {
    :spread
  } else {
    state.reach
  }

  State { ..state, latest, reach, is_in_word: is_of_word(char) }
}

pub spec fn is_of_word(char: Char) -> Bool {
  char is '#' | '@' | '$' | '%' | '&' or unicode.is_word_char(char)
}

spec fn after_star(state: State) -> State {
  match (state.latest, state.stars) {
    (:letter | :space, 0) => State { ..state, latest: :opening, stars: 1 }
    (:opening, 1) => State { ..state, latest: :opening, stars: 2 }
    (:letter, 2) => State { ..state, latest: :half_closing }
    (:letter, 1) | (:half_closing, _) => State { ..state, latest: :closing, stars: 0 }
    else => State { ..state, latest: :untidy }
  }
}

pub spec fn words_of(letters: [Letter]) -> [[Letter]] { finished(parted(letters)) }

pub spec fn parted(letters: [Letter]) -> Parted {
  letter = letters.last() else return Parted { ended: [], open: [] }
  before = parted(letters[..letters.size - 1])
  if parts_words(letter.char) { return Parted { ended: finished(before), open: [] } }
  Parted { ..before, open: before.open + [letter] }
}

pub spec fn finished(so_far: Parted) -> [[Letter]] {
  if so_far.open.size == 0 { so_far.ended } else { so_far.ended + [so_far.open] }
}

pub spec fn parts_words(char: Char) -> Bool {
  char.is_space() and char != '\u{a0}' and char != '\u{202f}'
}

pub proof fn stays_untidy(chars: [Char], count: Int) {
  require 0 <= count <= chars.size
  claim if state_after(chars[..count]).latest == :untidy { state_after(chars).latest == :untidy }

  if count < chars.size { stays_untidy(chars[..chars.size - 1], count) }
}

// Whether `at` is neither within a run of stars nor just after an escape.
pub spec fn is_between_marks(chars: [Char], at: Int) -> Bool {
  require 0 <= at <= chars.size

  latest = state_after(chars[..at]).latest
  latest is :letter | :space or (latest is :opening | :closing and chars.get(at) != '*')
}

// The next three characters of a tidy line leave it tidy, and the one before says how it stands.
pub proof fn reads_on(chars: [Char], at: Int) {
  require 0 <= at < chars.size
  claim if is_tidy(chars) {
    is_read(chars, at - 1)
      and is_read(chars, at)
      and is_read(chars, at + 1)
      and is_read(chars, at + 2)
  }

  // If any of them made it untidy, it would stay so.
  reads_one(chars, at - 1)
}

proof fn reads_one(chars: [Char], at: Int) {
  claim if is_tidy(chars) { is_read(chars, at) }

  if 0 <= at < chars.size { stays_untidy(chars, at + 1) }
}

spec fn is_read(chars: [Char], at: Int) -> Bool {
  if not 0 <= at < chars.size { return true }
  next = state_after(chars[..at + 1])
  next == step(state_after(chars[..at]), chars[at]) and next.latest != :untidy
}
