const speech = "Forty years I have kept this light, and not *once* has it gone out on my watch."

fn shown(stack: Stack) -> List<Text> { stack.lines.map(line => words.plain_text(line)) }

type WordLength = Int where 1 <= it <= 14

fn words_of(lengths: [WordLength]) -> List<Word> {
  words.parse(lengths.map(length => "n".repeat(length)).join(" "))
}

test "a speech is stacked short, long, short" {
  expect shown(best(words.parse("no no no no no no no no no no")))
    == ["no no no", "no no no no", "no no no"]
}

test "breaks that pinch the middle or leave a line empty are refused" {
  said = words.parse("lighthouse in fog")
  expect with_breaks(said, [1, 2]) is none
  expect with_breaks(said, [0]) is none
  expect with_breaks(said, [1]) is not none
}

test "the alternatives run from wide to tall, and include the best" {
  offered = alternatives(words.parse(speech))
  expect offered.size == 6 and offered.has(best(words.parse(speech)))
  expect Set.of(offered.map(stack => stack.breaks)).size == 6
  expect offered[0].half_width > offered[5].half_width
  expect offered[0].half_height < offered[5].half_height
}

test "a long word is never broken" {
  scream = "A".repeat(300)
  expect shown(best(words.parse(scream))) == [scream]
}

test "a very long speech is still an oval" {
  stack = best(words.parse("{speech} ".repeat(each(3, 10, 40))))
  expect 1.0 < aspect(stack) < 2.5
}

test "the oval clears the corners of every line" (lengths: List<WordLength>) {
  said = words_of(lengths)
  for stack in alternatives(said) + [best(said)] {
    oval = stack.oval_at(Point { x: 0, y: 0 })
    for at, line in stack.lines {
      top = at * 31 - (stack.lines.size - 1) * 31 / 2 - 10
      right = typesetting.line_width(line) / 2
      expect oval.has(Point { x: right, y: top }) and oval.has(Point { x: right, y: top + 20 })
    }
  }
}

test "a speech that starts with a scream is still stacked" {
  expect best(words.parse("{"A".repeat(25)} I have lit this lamp every single")).lines.size > 1
}

type ScreamLength = Int where 1 <= it <= 60

// Any two lines are widest in the middle, so the search can always do that well.
test "a speech is stacked wherever its longest word is, and is no wider than two even lines" (
  length: WordLength,
  count: u8,
  scream: ScreamLength,
  place: u8,
) {
  var said = words_of(List.filled(8 + Int(count) % 40, length))
  said.insert(Int(place) % (said.size + 1), words.parse("A".repeat(scream))[0])
  widest =
    best(said).lines.map(line => typesetting.line_width(line)).max() else panic("it has a line")
  longest = said.map(typesetting.width_of).max() else panic("it has a word")
  expect best(said).lines.size > 1
  expect widest <= typesetting.line_width(said) / 2 + longest
}
