// Reads a line of dialogue as words, in which *stars* mark the emphasis, and writes words back.
import unicode

const titles: List<Text> = ["mr.", "mrs.", "ms.", "dr.", "st.", "prof.", "capt.", "sgt.", "lt."]

pub data Letter { char: Char, is_bold: Bool = false }

// Emphasis belongs to letters, since a writer may stress half of a word.
pub data Word { letters: List<Letter> }

// What a character of the script turns out to be.
type Role = plain | bold | markup

pub fn Word.text(self) -> Text {
  var text = ""
  for letter in @letters { text.push_char(letter.char) }
  text
}

pub fn Word.has_emphasis(self) -> Bool { @letters.any(letter => letter.is_bold) }

pub fn Word.asks(self) -> Bool {
  @letters.any(letter => letter.char is '?' | '？' | '؟' | '‽')
}

// A closing quote may follow the stop. A title such as "Mr." ends nothing.
pub fn Word.ends_sentence(self) -> Bool {
  last =
    @letters.last_where(letter => letter.char is not '"' | '”' | '’' | '\'' | ')') else return false
  last.char is '.' | '!' | '?' | '…' and not titles.has(unicode.lower(@text()))
}

// The word in stretches that are each all bold or all plain.
pub fn Word.runs(self) -> List<Word> {
  var runs = List<Word>()
  for at, letter in @letters {
    if at == 0 or @letters[at - 1].is_bold != letter.is_bold { runs.push(Word { letters: [] }) }
    runs[runs.size - 1].letters.push(letter)
  }

  runs
}

pub fn parse(text: Str) -> List<Word> {
  chars = unicode.nfc(text).chars.list()
  split_at_spaces(without_markup(chars, roles_of(chars)))
}

// A no-break space is part of its word.
fn is_space(char: Char) -> Bool { char.is_space() and char is not '\u{a0}' | '\u{202f}' }

fn can_be_markup(char: Char) -> Bool { char is '*' | '\\' }

fn roles_of(chars: [Char]) -> List<Role> {
  var roles = List.filled(chars.size, Role.plain)
  var opening: (Int, Int)? = none
  var at = 0
  while at < chars.size {
    if chars[at] == '\\' and chars.get(at + 1) is some(next) and can_be_markup(next) {
      roles[at] = :markup
      at += 2
      continue
    }

    // Three stars or more are a bleeped word, and so is a star that has no partner.
    stars = chars[at..].find_where(char => char != '*') else (chars.size - at)
    if opening is some((start, size)) and size == stars and not is_space(chars[at - 1]) {
      emphasize(edit roles[start..at + stars], stars)
      opening = none
    } else if 1 <= stars <= 2 and chars.get(at + stars) is some(next) and not is_space(next) {
      opening = (at, stars)
    }

    at += max(stars, 1)
  }

  roles
}

// `roles` runs from the opening stars to the closing ones.
fn emphasize(edit roles: [Role], stars: Int) {
  for at in 0..roles.size {
    if at < stars or at >= roles.size - stars {
      roles[at] = :markup
    } else if roles[at] == :plain {
      roles[at] = :bold
    }
  }
}

fn without_markup(chars: [Char], roles: [Role]) -> List<Letter> {
  // However the stars were paired, nothing but a star or a backslash can go missing.
  claim result.map(letter => letter.char).filter(char => not can_be_markup(char))
    == chars.filter(char => not can_be_markup(char))

  var letters = List<Letter>()
  for at, char in chars {
    if can_be_markup(char) and roles[at] == :markup { continue }
    letters.push(Letter { char, is_bold: roles[at] == :bold })
  }

  letters
}

fn split_at_spaces(letters: [Letter]) -> List<Word> {
  claim result.flat_map(word => word.letters) == letters.filter(letter => not is_space(letter.char))

  var words = List<Word>(), current = List<Letter>()
  for letter in letters {
    if not is_space(letter.char) {
      current.push(letter)
    } else if not current.is_empty() {
      words.push(Word { letters: current })
      current = []
    }
  }

  if not current.is_empty() { words.push(Word { letters: current }) }
  words
}

// The text that `parse` reads as these words.
pub fn write(words: [Word]) -> Text {
  var text = "", is_bold = false
  for index, word in words {
    for at, letter in word.letters {
      if is_bold and not letter.is_bold { text.push('*') }
      if index > 0 and at == 0 { text.push(' ') }
      if letter.is_bold and not is_bold { text.push('*') }
      if can_be_markup(letter.char) { text.push('\\') }
      text.push_char(letter.char)
      is_bold = letter.is_bold
    }
  }

  if is_bold { text.push('*') }
  text
}

// The words with no marks of emphasis.
pub fn plain_text(words: [Word]) -> Text { words.map(word => word.text()).join(" ") }
