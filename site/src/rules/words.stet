// Reads a line of dialogue as words, in which *stars* mark the emphasis, and writes words back.
import unicode
import ./markup

pub data Letter { char: Char, is_bold: Bool = false }

// Emphasis belongs to letters, since a writer may stress half of a word.
pub data Word { letters: List<Letter> }

// What a character of the script turns out to be.
type Role = plain | bold | markup

pub fn Word.text(self) -> Text {
  var text = ""
  for letter in @letters { text.push_char(letter.char) }
  text
}

pub fn Word.has_emphasis(self) -> Bool { @letters.any(letter => letter.is_bold) }

pub fn Word.asks(self) -> Bool {
  @letters.any(letter => letter.char is '?' | '？' | '؟' | '‽')
}

// The word in stretches that are each all bold or all plain.
pub fn Word.runs(self) -> List<Word> {
  claim result.flat_map(run => run.letters) == @letters
  claim every run in result {
    every letter in run.letters { letter.is_bold == run.letters[0].is_bold }
  }

  var runs = List<Word>()
  for at, letter in @letters {
    invariant runs.flat_map(run => run.letters) == @letters[..at]
    invariant at == 0 or runs.last()?.letters.first()?.is_bold == @letters[at - 1].is_bold

    if at == 0 or @letters[at - 1].is_bold != letter.is_bold { runs.push(Word { letters: [] }) }
    runs[runs.size - 1].letters.push(letter)
  }

  runs
}

pub fn parse(text: Str) -> List<Word> {
  // A tidy line gives just its words, and just the letters between its stars are bold.
  spec typed = chars_of(text)
  claim if markup.is_tidy(typed) { letters_of(result) == markup.words_in(typed) }
  claim every word in result { is_whole(word) }

  chars = chars_of(text)
  split_at_spaces(without_markup(chars, roles_of(chars)))
}

// An accent is joined to its letter here, if Unicode has one character for the two.
fn chars_of(text: Str) -> List<Char> {
  claim result.map(char => Int(char)) == utf8_chars(unicode.nfc(text))

  unicode.nfc(text).chars.list()
}

pub spec fn letters_of(words: [Word]) -> [[Letter]] { words.map(word => word.letters) }

// Whether this is one word, and not none or several.
pub spec fn is_whole(word: Word) -> Bool {
  word.letters.size > 0 and every letter in word.letters { not markup.parts_words(letter.char) }
}

// A no-break space is part of its word.
fn is_space(char: Char) -> Bool { char.is_space() and char is not '\u{a0}' | '\u{202f}' }

fn can_be_markup(char: Char) -> Bool { char is '*' | '\\' }

// Whether stars that have these two on either side are inside a word.
fn are_one_word(before: Char, after: Char) -> Bool {
  claim result == (markup.is_of_word(before) and markup.is_of_word(after))

  is_word_part(before) and is_word_part(after)
}

// The signs are those that a curse is spelled with.
fn is_word_part(char: Char) -> Bool {
  unicode.is_word_char(char) or char is '#' | '@' | '$' | '%' | '&'
}

// The role of the last of these characters, in a tidy line.
spec fn last_role(chars: [Char]) -> Role {
  state = markup.state_after(chars)
  if state.latest is not :letter | :space {
    :markup
  } else if state.stars > 0 {
    :bold
  } else {
    :plain
  }
}

spec fn are_tidy_roles(roles: [Role], chars: [Char]) -> Bool {
  roles.size == chars.size and every at in 0..chars.size { roles[at] == last_role(chars[..at + 1]) }
}

// `opening` has where the phrase that's open at `at` starts, and how many stars it starts with.
spec fn is_open_at(opening: (Int, Int)?, chars: [Char], at: Int) -> Bool {
  require 0 <= at <= chars.size

  (start, stars) = opening else return markup.state_after(chars[..at]).stars == 0
  stars == markup.state_after(chars[..at]).stars
    and 0 <= start < start + stars <= at
    and every i in start..start + stars { last_role(chars[..i + 1]) == :markup }
}

// Whether the phrase that's open at `at` is known to reach as far as it does.
spec fn has_reach(
  is_outer: Bool,
  is_one_word: Bool,
  is_inner: Bool,
  chars: [Char],
  at: Int,
) -> Bool {
  require 0 <= at <= chars.size

  state = markup.state_after(chars[..at])
  if state.stars == 0 { return not is_outer and not is_inner }
  is_confined = if state.latest == :opening {
    state.reach == :free
      and state.is_in_word
      and chars.get(at) is some(next)
      and markup.is_of_word(next)
  } else {
    state.reach == :confined
  }

  is_inner == is_confined
    and is_outer != is_inner
    and (is_inner or is_one_word == (state.reach == :free))
}

fn roles_of(chars: [Char]) -> List<Role> {
  claim if markup.is_tidy(chars) { are_tidy_roles(result, chars) }

  var roles = List.filled(chars.size, Role.plain)
  var opening: (Int, Int)? = none, is_opened_in_this_word = false

  // Stars inside a word wait apart, since they may be a bleep in the middle of a phrase.
  var inner: (Int, Int)? = none
  var at = 0
  while at < chars.size {
    invariant 0 <= at <= chars.size and roles.size == chars.size
    invariant if markup.is_tidy(chars) { markup.is_between_marks(chars, at) }
    invariant if markup.is_tidy(chars) {
      is_open_at(if inner is none { opening } else { inner }, chars, at)
    }

    invariant if markup.is_tidy(chars) {
      has_reach(opening is not none, is_opened_in_this_word, inner is not none, chars, at)
    }

    invariant if markup.is_tidy(chars) {
      every i, role in roles {
        if i >= at {
          role == :plain
        } else if (if inner is none { opening } else { inner }) is some((start, stars))
            and i >= start {
          i < start + stars or last_role(chars[..i + 1]) == in_phrase(role)
        } else {
          role == last_role(chars[..i + 1])
        }
      }
    }

    proof markup.reads_on(chars, at)
    if chars[at] == '\\' and chars.get(at + 1) is some(next) and can_be_markup(next) {
      roles[at] = :markup
      at += 2
      continue
    }

    if is_space(chars[at]) { (inner, is_opened_in_this_word) = (none, false) }

    // Three stars or more are a bleeped word, and so is a star that has no partner.
    stars = chars[at..].find_where(char => char != '*') else (chars.size - at)
    is_inside =
      stars > 0 and 0 < at < chars.size - stars and are_one_word(chars[at - 1], chars[at + stars])
    can_close = is_opened_in_this_word or not is_inside
    if opening is some((start, size))
        and size == stars
        and can_close
        and not is_space(chars[at - 1]) {
      emphasize(edit roles[start..at + stars], stars)
      (opening, inner) = (none, none)
    } else if inner is some((start, size)) and size == stars {
      emphasize(edit roles[start..at + stars], stars)
      inner = none
    } else if 1 <= stars <= 2 and is_inside {
      inner = (at, stars)
    } else if 1 <= stars <= 2 and chars.get(at + stars) is some(next) and not is_space(next) {
      (opening, inner, is_opened_in_this_word) = ((at, stars), none, true)
    }

    at += max(stars, 1)
  }

  roles
}

// `roles` runs from the opening stars to the closing ones.
fn emphasize(edit roles: [Role], stars: Int) {
  claim every at, before in old roles {
    roles[at] == if stars <= at < roles.size - stars { in_phrase(before) } else { Role.markup }
  }

  for at in 0..roles.size {
    if at < stars or at >= roles.size - stars {
      roles[at] = :markup
    } else if roles[at] == :plain {
      roles[at] = :bold
    }
  }
}

spec fn in_phrase(role: Role) -> Role {
  if role == :plain { :bold } else { role }
}

fn without_markup(chars: [Char], roles: [Role]) -> List<Letter> {
  // However the stars were paired, nothing but a star or a backslash can go missing.
  claim result.map(letter => letter.char).filter(char => not can_be_markup(char))
    == chars.filter(char => not can_be_markup(char))
  claim if markup.is_tidy(chars) and are_tidy_roles(roles, chars) {
    result == markup.letters_in(chars)
  }

  var letters = List<Letter>()
  for at, char in chars {
    proof markup.stays_untidy(chars, at + 1)
    if can_be_markup(char) and roles[at] == :markup { continue }
    letters.push(Letter { char, is_bold: roles[at] == :bold })
  }

  letters
}

fn split_at_spaces(letters: [Letter]) -> List<Word> {
  claim result.flat_map(word => word.letters) == letters.filter(letter => not is_space(letter.char))
  claim letters_of(result) == markup.words_of(letters)
  claim every word in result { is_whole(word) }

  var words = List<Word>(), current = List<Letter>()
  for at, letter in letters {
    invariant letters_of(words) == markup.parted(letters[..at]).ended
    invariant current == markup.parted(letters[..at]).open

    if not is_space(letter.char) {
      current.push(letter)
    } else if not current.is_empty() {
      words.push(Word { letters: current })
      current = []
    }
  }

  if not current.is_empty() { words.push(Word { letters: current }) }
  words
}

// The text that `parse` reads as these words.
pub fn write(words: [Word]) -> Text {
  // `parse` joins an accent to its letter, so this leaves out words in which the two are apart.
  claim if words.all(is_whole) and unicode.nfc(result) == result {
    if parse(result) returns read_back { read_back == words }
  }

  text_of(with_markup(words))
}

// The words for a person to read, with stars for emphasis, and with no escapes.
pub fn quote(words: [Word]) -> Text {
  // The stars should stand just where the script has them, and only `with_markup` knows where
  // that is. It always adds escapes, since it's proved to read back, so they're taken out again.
  var text = "", is_escape = false
  for char in with_markup(words) {
    is_escape = char == '\\' and not is_escape
    if not is_escape { text.push_char(char) }
  }

  text
}

fn text_of(chars: [Char]) -> Text {
  claim utf8_chars(result) == chars.map(char => Int(char))

  var text = ""
  for char in chars { text.push_char(char) }
  text
}

fn with_markup(words: [Word]) -> List<Char> {
  claim if words.all(is_whole) {
    markup.is_tidy(result) and markup.words_in(result) == letters_of(words)
  }

  var chars = List<Char>(), is_bold = false
  for index, word in words {
    invariant if words.all(is_whole) {
      ends_at_letter(chars, is_bold, index > 0)
        and markup.words_in(chars) == letters_of(words[..index])
    }

    invariant if words.all(is_whole) and index > 0 {
      markup.state_after(chars).reach != :confined or has_inner_stars(words[index - 1])
    }

    // Stars inside a word can't pair with another word's, so such a word shares no phrase.
    is_apart = index > 0 and (has_inner_stars(words[index - 1]) or has_inner_stars(word))
    for at, letter in word.letters {
      invariant if words.all(is_whole) { ends_at_letter(chars, is_bold, index > 0 or at > 0) }
      invariant if words.all(is_whole) and at == 0 {
        markup.state_after(chars).reach != :confined or is_apart
      }

      invariant if words.all(is_whole) and at > 0 {
        markup.state_after(chars).reach != (if has_inner_stars(word) { :spread } else { :confined })
          and markup.state_after(chars).is_in_word == markup.is_of_word(word.letters[at - 1].char)
          and is_bold == word.letters[at - 1].is_bold
      }

      invariant if words.all(is_whole) and at == 0 {
        markup.words_in(chars) == letters_of(words[..index])
      }

      invariant if words.all(is_whole) and at > 0 {
        parted_in(chars)
          == markup.Parted { ended: letters_of(words[..index]), open: word.letters[..at] }
      }

      add_letter(edit chars, letter, is_bold, index > 0 and at == 0, is_apart and at == 0)
      is_bold = letter.is_bold
    }
  }

  if is_bold { chars.push('*') }
  chars
}

// Whether its emphasis starts or stops inside it.
fn has_inner_stars(word: Word) -> Bool {
  claim result or every at in 1..word.letters.size {
    word.letters[at - 1].is_bold == word.letters[at].is_bold
      or not (markup.is_of_word(word.letters[at - 1].char)
        and markup.is_of_word(word.letters[at].char))
  }

  for at in 1..word.letters.size {
    (before, after) = (word.letters[at - 1], word.letters[at])
    if before.is_bold != after.is_bold and are_one_word(before.char, after.char) { return true }
  }

  false
}

spec fn parted_in(chars: [Char]) -> markup.Parted { markup.parted(markup.letters_in(chars)) }

spec fn ends_at_letter(chars: [Char], is_bold: Bool, has_begun: Bool) -> Bool {
  if not has_begun { return chars.size == 0 and not is_bold }
  state = markup.state_after(chars)
  state.latest == :letter and state.stars == if is_bold { 1 } else { 0 }
}

fn add_letter(
  edit chars: List<Char>,
  letter: Letter,
  was_bold: Bool,
  needs_space: Bool,
  is_apart: Bool,
) {
  spec before = parted_in(old chars)
  spec state = markup.state_after(old chars)
  spec needs_inner_star = was_bold != letter.is_bold
    and not needs_space
    and state.is_in_word
    and markup.is_of_word(letter.char)
  spec may_spread = needs_space and not is_apart
  claim if ends_at_letter(old chars, was_bold, needs_space or old chars.size > 0)
      and not markup.parts_words(letter.char)
      and (needs_space or not is_apart)
      and not (may_spread and state.reach == :confined)
      and not (needs_inner_star and state.reach == :spread) {
    ends_at_letter(chars, letter.is_bold, true)
      and markup.state_after(chars).is_in_word == markup.is_of_word(letter.char)
      and match markup.state_after(chars).reach {
        :free => true
        :confined => needs_inner_star or (not needs_space and state.reach == :confined)
        :spread => may_spread or (not needs_space and state.reach == :spread)
      }
      and parted_in(chars)
        == if needs_space {
          markup.Parted { ended: markup.finished(before), open: [letter] }
        } else {
          markup.Parted { ..before, open: before.open + [letter] }
        }
  }

  goes_on = was_bold and letter.is_bold and not is_apart
  if was_bold and not goes_on { chars.push('*') }
  if needs_space { chars.push(' ') }
  if letter.is_bold and not goes_on { chars.push('*') }
  if can_be_markup(letter.char) { chars.push('\\') }
  chars.push(letter.char)
}

pub fn spellings(text: Str) -> List<Text> { parse(text).map(word => word.text()) }

// The words with no marks of emphasis.
pub fn plain_text(words: [Word]) -> Text { words.map(word => word.text()).join(" ") }
