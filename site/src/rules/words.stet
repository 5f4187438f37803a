// Reads a line of dialogue as words, in which *stars* mark the emphasis, and writes words back.
import unicode
import ./markup

const titles: List<Text> = ["mr.", "mrs.", "ms.", "dr.", "st.", "prof.", "capt.", "sgt.", "lt."]

pub data Letter { char: Char, is_bold: Bool = false }

// Emphasis belongs to letters, since a writer may stress half of a word.
pub data Word { letters: List<Letter> }

// What a character of the script turns out to be.
type Role = plain | bold | markup

pub fn Word.text(self) -> Text {
  var text = ""
  for letter in @letters { text.push_char(letter.char) }
  text
}

pub fn Word.has_emphasis(self) -> Bool { @letters.any(letter => letter.is_bold) }

pub fn Word.asks(self) -> Bool {
  @letters.any(letter => letter.char is '?' | '？' | '؟' | '‽')
}

// A closing quote may follow the stop.
pub fn Word.ends_sentence(self) -> Bool {
  last =
    @letters.last_where(letter => letter.char is not '"' | '”' | '’' | '\'' | ')') else return false
  last.char is '.' | '!' | '?' | '…' and not @is_abbreviation()
}

// That's a title such as "Mr.", or initials such as "J." and "p.m.".
fn Word.is_abbreviation(self) -> Bool {
  spelled = unicode.lower(@text())
  bare = unicode.split_prefix_where(spelled, char => not unicode.is_word_char(char)).1
  stem = bare.strip_suffix(".") else return false
  titles.has(bare)
    or stem.split('.').all(part => part.chars.list() is [only] and unicode.is_letter(only))
}

// Its first letter or digit.
pub fn Word.initial(self) -> Char? {
  @letters.first_where(letter => unicode.is_word_char(letter.char))?.char
}

// The word in stretches that are each all bold or all plain.
pub fn Word.runs(self) -> List<Word> {
  claim result.flat_map(run => run.letters) == @letters
  claim every run in result {
    every letter in run.letters { letter.is_bold == run.letters[0].is_bold }
  }

  var runs = List<Word>()
  for at, letter in @letters {
    invariant runs.flat_map(run => run.letters) == @letters[..at]
    invariant at == 0 or runs.last()?.letters.first()?.is_bold == @letters[at - 1].is_bold

    if at == 0 or @letters[at - 1].is_bold != letter.is_bold { runs.push(Word { letters: [] }) }
    runs[runs.size - 1].letters.push(letter)
  }

  runs
}

pub fn parse(text: Str) -> List<Word> {
  // A tidy line gives just its words, and just the letters between its stars are bold.
  spec typed = chars_of(text)
  claim if markup.is_tidy(typed) { letters_of(result) == markup.words_in(typed) }
  claim every word in result { is_whole(word) }

  chars = chars_of(text)
  split_at_spaces(without_markup(chars, roles_of(chars)))
}

// An accent is joined to its letter here, if Unicode has one character for the two.
fn chars_of(text: Str) -> List<Char> {
  claim result.map(char => Int(char)) == utf8_chars(unicode.nfc(text))

  unicode.nfc(text).chars.list()
}

pub spec fn letters_of(words: [Word]) -> [[Letter]] { words.map(word => word.letters) }

// Whether this is one word, and not none or several.
pub spec fn is_whole(word: Word) -> Bool {
  word.letters.size > 0 and every letter in word.letters { not markup.parts_words(letter.char) }
}

// A no-break space is part of its word.
fn is_space(char: Char) -> Bool { char.is_space() and char is not '\u{a0}' | '\u{202f}' }

fn can_be_markup(char: Char) -> Bool { char is '*' | '\\' }

// The role of the last of these characters, in a tidy line.
spec fn last_role(chars: [Char]) -> Role {
  state = markup.state_after(chars)
  if state.latest is not :letter | :space {
    :markup
  } else if state.stars > 0 {
    :bold
  } else {
    :plain
  }
}

spec fn are_tidy_roles(roles: [Role], chars: [Char]) -> Bool {
  roles.size == chars.size and every at in 0..chars.size { roles[at] == last_role(chars[..at + 1]) }
}

// `opening` has where the phrase that's open at `at` starts, and how many stars it starts with.
spec fn is_open_at(opening: (Int, Int)?, chars: [Char], at: Int) -> Bool {
  require 0 <= at <= chars.size

  (start, stars) = opening else return markup.state_after(chars[..at]).stars == 0
  stars == markup.state_after(chars[..at]).stars
    and 0 <= start < start + stars <= at
    and every i in start..start + stars { last_role(chars[..i + 1]) == :markup }
}

fn roles_of(chars: [Char]) -> List<Role> {
  claim if markup.is_tidy(chars) { are_tidy_roles(result, chars) }

  var roles = List.filled(chars.size, Role.plain)
  var opening: (Int, Int)? = none
  var at = 0
  while at < chars.size {
    invariant 0 <= at <= chars.size and roles.size == chars.size
    invariant if markup.is_tidy(chars) { markup.is_between_marks(chars, at) }
    invariant if markup.is_tidy(chars) { is_open_at(opening, chars, at) }
    invariant if markup.is_tidy(chars) {
      every i, role in roles {
        if i >= at {
          role == :plain
        } else if opening is some((start, stars)) and i >= start {
          i < start + stars or last_role(chars[..i + 1]) == in_phrase(role)
        } else {
          role == last_role(chars[..i + 1])
        }
      }
    }

    proof markup.reads_on(chars, at)
    if chars[at] == '\\' and chars.get(at + 1) is some(next) and can_be_markup(next) {
      roles[at] = :markup
      at += 2
      continue
    }

    // Three stars or more are a bleeped word, and so is a star that has no partner.
    stars = chars[at..].find_where(char => char != '*') else (chars.size - at)
    if opening is some((start, size)) and size == stars and not is_space(chars[at - 1]) {
      emphasize(edit roles[start..at + stars], stars)
      opening = none
    } else if 1 <= stars <= 2 and chars.get(at + stars) is some(next) and not is_space(next) {
      opening = (at, stars)
    }

    at += max(stars, 1)
  }

  roles
}

// `roles` runs from the opening stars to the closing ones.
fn emphasize(edit roles: [Role], stars: Int) {
  claim every at, before in old roles {
    roles[at] == if stars <= at < roles.size - stars { in_phrase(before) } else { Role.markup }
  }

  for at in 0..roles.size {
    if at < stars or at >= roles.size - stars {
      roles[at] = :markup
    } else if roles[at] == :plain {
      roles[at] = :bold
    }
  }
}

spec fn in_phrase(role: Role) -> Role {
  if role == :plain { :bold } else { role }
}

fn without_markup(chars: [Char], roles: [Role]) -> List<Letter> {
  // However the stars were paired, nothing but a star or a backslash can go missing.
  claim result.map(letter => letter.char).filter(char => not can_be_markup(char))
    == chars.filter(char => not can_be_markup(char))
  claim if markup.is_tidy(chars) and are_tidy_roles(roles, chars) {
    result == markup.letters_in(chars)
  }

  var letters = List<Letter>()
  for at, char in chars {
    proof markup.stays_untidy(chars, at + 1)
    if can_be_markup(char) and roles[at] == :markup { continue }
    letters.push(Letter { char, is_bold: roles[at] == :bold })
  }

  letters
}

fn split_at_spaces(letters: [Letter]) -> List<Word> {
  claim result.flat_map(word => word.letters) == letters.filter(letter => not is_space(letter.char))
  claim letters_of(result) == markup.words_of(letters)
  claim every word in result { is_whole(word) }

  var words = List<Word>(), current = List<Letter>()
  for at, letter in letters {
    invariant letters_of(words) == markup.parted(letters[..at]).ended
    invariant current == markup.parted(letters[..at]).open

    if not is_space(letter.char) {
      current.push(letter)
    } else if not current.is_empty() {
      words.push(Word { letters: current })
      current = []
    }
  }

  if not current.is_empty() { words.push(Word { letters: current }) }
  words
}

// The text that `parse` reads as these words.
pub fn write(words: [Word]) -> Text {
  // `parse` joins an accent to its letter, so this leaves out words in which the two are apart.
  claim if words.all(is_whole) and unicode.nfc(result) == result {
    if parse(result) returns read_back { read_back == words }
  }

  text_of(with_markup(words))
}

fn text_of(chars: [Char]) -> Text {
  claim utf8_chars(result) == chars.map(char => Int(char))

  var text = ""
  for char in chars { text.push_char(char) }
  text
}

fn with_markup(words: [Word]) -> List<Char> {
  claim if words.all(is_whole) {
    markup.is_tidy(result) and markup.words_in(result) == letters_of(words)
  }

  var chars = List<Char>(), is_bold = false
  for index, word in words {
    invariant if words.all(is_whole) {
      ends_at_letter(chars, is_bold, index > 0)
        and markup.words_in(chars) == letters_of(words[..index])
    }

    for at, letter in word.letters {
      invariant if words.all(is_whole) { ends_at_letter(chars, is_bold, index > 0 or at > 0) }
      invariant if words.all(is_whole) and at == 0 {
        markup.words_in(chars) == letters_of(words[..index])
      }

      invariant if words.all(is_whole) and at > 0 {
        parted_in(chars)
          == markup.Parted { ended: letters_of(words[..index]), open: word.letters[..at] }
      }

      add_letter(edit chars, letter, is_bold, index > 0 and at == 0)
      is_bold = letter.is_bold
    }
  }

  if is_bold { chars.push('*') }
  chars
}

spec fn parted_in(chars: [Char]) -> markup.Parted { markup.parted(markup.letters_in(chars)) }

spec fn ends_at_letter(chars: [Char], is_bold: Bool, has_begun: Bool) -> Bool {
  if not has_begun { return chars.size == 0 and not is_bold }
  markup.state_after(chars) == markup.State { latest: :letter, stars: if is_bold { 1 } else { 0 } }
}

fn add_letter(edit chars: List<Char>, letter: Letter, was_bold: Bool, needs_space: Bool) {
  spec before = parted_in(old chars)
  claim if ends_at_letter(old chars, was_bold, needs_space or old chars.size > 0)
      and not markup.parts_words(letter.char) {
    ends_at_letter(chars, letter.is_bold, true)
      and parted_in(chars)
        == if needs_space {
          markup.Parted { ended: markup.finished(before), open: [letter] }
        } else {
          markup.Parted { ..before, open: before.open + [letter] }
        }
  }

  if was_bold and not letter.is_bold { chars.push('*') }
  if needs_space { chars.push(' ') }
  if letter.is_bold and not was_bold { chars.push('*') }
  if can_be_markup(letter.char) { chars.push('\\') }
  chars.push(letter.char)
}

pub fn spellings(text: Str) -> List<Text> { parse(text).map(word => word.text()) }

// The words with no marks of emphasis.
pub fn plain_text(words: [Word]) -> Text { words.map(word => word.text()).join(" ") }
