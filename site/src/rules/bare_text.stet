// Strips text of the ways in which it can be typed, so that it can be compared. There are two ways
// to get its words in lower case and without punctuation, and they differ over "good-bye".
import unicode

pub fn evenly_spaced(text: Str) -> Text { unicode.words(text).join(" ") }

// This is for finding a known word, such as the "whispered" in "half-whispered".
pub fn parted_at_punctuation(text: Str) -> List<Text> {
  unicode
    .split_where(text, char => not unicode.is_word_char(char))
    .filter(run => not run.is_empty())
    .map(run => unicode.lower(run))
}

// This is for telling how alike two drafts are, where a hyphen that comes or goes shouldn't count.
pub fn parted_at_spaces(text: Str) -> List<Text> {
  unicode.words(unicode.name_key(text)).map(letters_and_digits).filter(word => not word.is_empty())
}

fn letters_and_digits(word: Str) -> Text {
  var kept = ""
  for char in unicode.nfc(word).chars {
    if unicode.is_letter(char) or unicode.is_digit(char) { kept.push_char(char) }
  }

  kept
}

expect parted_at_punctuation("Good-bye, (V.O.)!") == ["good", "bye", "v", "o"]
expect parted_at_spaces("Good-bye, (V.O.)!") == ["goodbye", "vo"]
