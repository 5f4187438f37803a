// Guesses where a speech's sentences end.
import unicode
import ./words { Word }

const titles: List<Text> = ["mr.", "mrs.", "ms.", "dr.", "st.", "prof.", "capt.", "sgt.", "lt."]

// Judges by the word alone, which is enough to hint at where a balloon could be split. A closing
// quote may follow the stop.
pub fn may_end_at(word: Word) -> Bool {
  last = word.letters.last_where(letter => letter.char is not '"' | '”' | '’' | '\'' | ')')
    else return false
  last.char is '.' | '!' | '?' | '…' and not is_abbreviation(word)
}

// Whether one sentence ends at this word and another starts after it. This is stricter, since a
// suggested cut relies on it. In doubt it says no, which at worst offers two sentences as one.
pub fn are_parted_after(said: [Word], at: Int) -> Bool {
  word = said[at]
  next = initial(said[at + 1]) else return false
  trails_off = initial(word) is none or word.text().contains("…") or word.text().contains("..")
  uses_capitals = initial(said[0]) is some(first) and unicode.is_upper(first)
  may_end_at(word) and not trails_off and not (uses_capitals and unicode.is_lower(next))
}

// That's a title such as "Mr.", or initials such as "J." and "p.m.".
fn is_abbreviation(word: Word) -> Bool {
  spelled = unicode.lower(word.text())
  bare = unicode.split_prefix_where(spelled, char => not unicode.is_word_char(char)).1
  stem = bare.strip_suffix(".") else return false
  titles.has(bare)
    or stem.split('.').all(part => part.chars.list() is [only] and unicode.is_letter(only))
}

// A word's first letter or digit.
fn initial(word: Word) -> Char? {
  word.letters.first_where(letter => unicode.is_word_char(letter.char))?.char
}
