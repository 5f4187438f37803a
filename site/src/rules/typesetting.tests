fn capitals_of(text: Str) -> List<Capital> {
  pen(words.parse(text)[0]) else panic("the alphabet can't letter this")
}

test "a line is as wide as its letters and spaces" {
  // N is 14 wide and O is 16, and each has 5 beside it, or 7 in bold.
  expect line_width(words.parse("no")) == 40
  expect line_width(words.parse("No *no*")) == 40 + 11 + 44
  expect line_width([]) == 0
}

test "a line is centered" {
  expect set_line(words.parse("no no no")).map(set => set.x) == [-71, -20, 31]
}

test "only the pronoun gets an I with crossbars" {
  expect capitals_of("I'm")[0].glyph == alphabet.crossbar_i
  expect capitals_of("“I")[1].glyph == alphabet.crossbar_i
  expect capitals_of("It")[0].glyph != alphabet.crossbar_i
  expect capitals_of("ski")[2].glyph != alphabet.crossbar_i
}

test "the pen makes a capital bold just if its letter is" (emphasis: List<Bool>) {
  (char, capitals) = each(('a', 1), ('é', 1), ('ß', 2))
  word = Word { letters: emphasis.map(is_bold => Letter { char, is_bold }) }
  expect pen(word)?.map(capital => capital.is_bold)
    == emphasis.flat_map(is_bold => List.filled(capitals, is_bold))
}

test "accents sit on their letters" {
  expect capitals_of("café").map(capital => capital.accents.is_empty()) == [true, true, true, false]
  expect capitals_of("ß") == capitals_of("ss")
}

test "each letter and digit has its own drawing" {
  capitals = capitals_of("abcdefghijklmnopqrstuvwxyz0123456789")
  expect Set.of(capitals.map(capital => capital.glyph.strokes)).size == 36
}

test "a word in another script is left to the device's font" {
  set = set_line(words.parse("Привет"))[0]
  expect set.setting == :device_font and set.width == 120
}

test "the device's font gets room for broad letters, and for capitals that are two letters" {
  expect line_width(words.parse("Мышь")) == 30 + 30 + 30 + 20
  expect line_width(words.parse("ß~")) == line_width(words.parse("ss~"))
}

test "two accents on a letter aren't drawn on top of each other" {
  expect set_line(words.parse("thế"))[0].setting == :device_font
}

test "the pen draws a letter's accents just if each has a place of its own" {
  above = ['\u{300}', '\u{301}', '\u{302}', '\u{303}', '\u{308}', '\u{30a}', '\u{30c}']
  for letter in "acenoux".chars {
    for first in above {
      expect pen(words.parse("{letter}{first}")[0]) is not none
      expect pen(words.parse("{letter}{first}\u{327}")[0]) is not none
      for second in above {
        expect pen(words.parse("{letter}{first}{second}")[0]) is none
      }
    }
  }
}
