// Reads the PAGE, PAGES and PANEL headings of a pasted script.
import unicode

const small_numbers = "one two three four five six seven eight nine ten eleven twelve thirteen fourteen fifteen sixteen seventeen eighteen nineteen"
const tens = "twenty thirty forty fifty sixty"

// A page or a double-page spread, with the numbers that its writer gave it.
pub data Folio { number: Int, is_spread: Bool, second_number: Int? = none }

// A spread goes by the number of either of its pages.
pub fn Folio.repeats(self, earlier: Folio) -> Bool {
  @number == earlier.number or (not @is_spread and earlier.second_number == @number)
}

pub data Heading { folio: Folio?, starts_panel: Bool, description: Text }

// A number at the start of some text, and all that follows it.
type Number { value: Int, rest: Str }

// Reads a line such as "PAGE TWO", "PAGES 2-3", "Panel 3. A jetty." or "PAGE 1, PANEL 2".
pub fn parse(line: Str) -> Heading? {
  (folio, rest) = read_folio(line) else return read_panel(line, none)
  read_panel(unicode.split_prefix_where(rest, parts_halves).1, folio)
    else Heading { folio, starts_panel: false, description: description_in(rest) }
}

fn read_panel(text: Str, folio: Folio?) -> Heading? {
  panel = try numbered(text, "panel")
  Heading { folio, starts_panel: true, description: description_in(panel.rest) }
}

fn read_folio(line: Str) -> (Folio, Str)? {
  if numbered(line, "page") is some(page) {
    return (Folio { number: page.value, is_spread: false }, page.rest)
  }

  first = try numbered(line, "pages")
  second = second_page(first)
  folio = Folio { number: first.value, is_spread: true, second_number: second?.value }
  (folio, second?.rest else first.rest)
}

// Reads the "-3", "& 3" or "AND THREE" that follows a spread's first number.
fn second_page(first: Number) -> Number? {
  text = unicode.trim(first.rest)
  (joiner, rest) = unicode.split_prefix_where(text, char => is_dash(char) or char == '&')
  second = if joiner.is_empty() {
    try numbered(text, "and")
  } else {
    try read_number(unicode.trim(rest))
  }

  // In "PAGES 4—Two armies", it starts the description.
  is_word_next = not first_word(unicode.trim(second.rest)).0.is_empty()
  if second.value <= first.value and is_word_next { none } else { second }
}

fn numbered(text: Str, keyword: Str) -> Number? {
  (first, rest) = unicode.split_prefix_where(text, char => not char.is_space())
  if unicode.equals_no_case(first, keyword) { read_number(unicode.trim(rest)) } else { none }
}

fn read_number(text: Str) -> Number? {
  (word, rest) = first_word(text)
  if word.to_int() is some(value) { return Number { value, rest } }
  if position_in(small_numbers, word) is some(at) { return Number { value: at + 1, rest } }
  value = 20 + 10 * (try position_in(tens, word))

  // Only a hyphen joins a number, since "PAGE TWENTY—One panel" is page 20.
  (hyphen, joined) = unicode.split_prefix_where(rest, char => char is '-' | '\u{2010}' | '\u{2011}')
  (unit, after_unit) = first_word(joined)
  if hyphen.char_count() == 1 and position_in(small_numbers, unit) is some(at) and at < 9 {
    return Number { value: value + at + 1, rest: after_unit }
  }

  Number { value, rest }
}

fn first_word(text: Str) -> (Str, Str) { unicode.split_prefix_where(text, unicode.is_word_char) }

fn position_in(words: Str, word: Str) -> Int? {
  words.split(' ').list().find_where(known => unicode.equals_no_case(known, word))
}

// What follows a heading's number, without the punctuation that closes it.
fn description_in(rest: Str) -> Text {
  parts = unicode.words(unicode.split_prefix_where(rest, closes_number).1)
  is_dash_next = parts.first() is some("-" | "–" | "—" | ":")
  parts[if is_dash_next { 1 } else { 0 }..].join(" ")
}

// This leaves out whatever could open a description, such as a quotation mark or a star.
fn closes_number(char: Char) -> Bool {
  is_dash(char) or char is '.' | ',' | ':' | ';' | '!' | '?' | '…' | ')' | ']' | '/' | '|'
}

fn parts_halves(char: Char) -> Bool { char.is_space() or is_dash(char) or char is ',' | '.' | ':' }

fn is_dash(char: Char) -> Bool { unicode.category(char) == :dash_punctuation }
