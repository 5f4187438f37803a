// Sets words in capitals, and measures them. There's one size of type, and nothing here or in the
// views takes another, so type can't shrink to fit. Lengths are in the page's units.
import unicode
import ./alphabet
import ./words { Letter, Word }

pub const cap_height = 20
pub const leading = 31
pub const word_space = 11

const letter_space = 5
const bold_letter_space = 7

// The room for one column of the device's own font, which is generous since that can't be measured.
const device_column = 20

// These are about as wide as the font is high, so they get half as much again.
const broad_capitals = "MWÆŒЖМФШЩЫЮЉЊΜ@%—…"

// A capital whose left edge is `x` from its word's.
pub data Capital { x: Int, glyph: alphabet.Glyph, accents: Text, is_bold: Bool }

// A word with a letter that the alphabet lacks is left whole to the device's font, which knows how
// that script joins.
pub type Setting = penned(List<Capital>) | device_font

pub data SetWord { word: Word, x: Int, width: Int, setting: Setting }

pub fn width_of(word: Word) -> Int {
  claim result >= 0

  set_word(word).width
}

pub fn line_width(line: [Word]) -> Int {
  claim result >= 0

  line.sum(width_of) + word_space * max(line.size - 1, 0)
}

// Sets a line so that its middle is at x = 0.
pub fn set_line(line: [Word]) -> List<SetWord> {
  claim result.map(set => set.word) == line

  // The words run from left to right, apart from each other, and within the line's measure.
  claim every at in 1..result.size { result[at - 1].x + result[at - 1].width < result[at].x }
  claim every set in result {
    set.width >= 0
      and -(line_width(line) / 2) <= set.x
      and set.x + set.width <= line_width(line) / 2 + 1
  }

  var placed = List<SetWord>(), x = -line_width(line) / 2
  for at, word in line {
    invariant placed.size == at
    invariant x == -(line_width(line) / 2) + line[..at].sum(width_of) + word_space * at
    invariant x >= -(line_width(line) / 2)
    invariant every set in placed {
      set.width >= 0 and -(line_width(line) / 2) <= set.x and set.x + set.width + word_space <= x
    }

    set = SetWord { ..set_word(word), x }
    x += set.width + word_space
    placed.push(set)
  }

  placed
}

fn set_word(word: Word) -> SetWord {
  claim result.word == word and result.x == 0 and result.width >= 0

  if pen(word) is some(capitals) {
    return SetWord { word, x: 0, width: capitals.sum(advance), setting: :penned(capitals) }
  }

  SetWord { word, x: 0, width: device_width(word), setting: :device_font }
}

fn device_width(word: Word) -> Size {
  drawn = unicode.upper(word.text())
  broad = drawn.chars.list().count(char => broad_capitals.contains("{char}"))
  max(unicode.display_width(drawn), 1) * device_column + broad * device_column / 2
}

fn pen(word: Word) -> List<Capital>? {
  var capitals = List<Capital>(), x = letter_space / 2, is_topped = false
  for at, letter in word.letters {
    for char in spelling(letter) {
      if alphabet.accent(char) is some(strokes) and not capitals.is_empty() {
        // There's room for one accent above a letter.
        if char != alphabet.cedilla and replace(edit is_topped, true) { return none }
        capitals[capitals.size - 1].accents.add(strokes)
        continue
      }

      glyph = if is_pronoun(word, at) { alphabet.crossbar_i } else { try alphabet.glyph(char) }
      capital = Capital { x, glyph, accents: "", is_bold: letter.is_bold }
      x += advance(capital)
      capitals.push(capital)
      is_topped = false
    }
  }

  capitals
}

fn advance(capital: Capital) -> Int {
  capital.glyph.width + if capital.is_bold { bold_letter_space } else { letter_space }
}

// A letter's capitals and accents, such as E and an acute for é, or SS for ß.
fn spelling(letter: Letter) -> List<Char> {
  if letter.char <= '~' { return [unicode.upper_char(letter.char)] }
  unicode.nfd(unicode.upper("{letter.char}")).chars.list()
}

// Whether this is the I of "I", "I'm" or "I—I".
fn is_pronoun(word: Word, at: Int) -> Bool {
  if word.letters[at].char is not 'i' | 'I' { return false }
  neighbors = [word.letters.get(at - 1)?.char, word.letters.get(at + 1)?.char]
  not neighbors.any(neighbor => neighbor is some(char) and unicode.is_letter(char))
}
