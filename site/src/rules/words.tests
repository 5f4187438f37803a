// Shows each bold stretch in brackets.
fn shown(text: Str) -> List<Text> {
  parse(text).map(word => {
    word.runs().map(run => if run.has_emphasis() { "[{run.text()}]" } else { run.text() }).join("")
  })
}

test "any run of spaces parts two words" {
  expect shown("  Who  goes\nthere? ") == ["Who", "goes", "there?"]
  expect shown(" \n").is_empty()
}

test "a no-break space holds two words together" {
  expect shown("Mr.\u{a0}Finch") == ["Mr.\u{a0}Finch"]
}

test "stars mark a word, a phrase or part of a word" {
  expect shown("Not *now*!") == ["Not", "[now]!"]
  expect shown("*Get out* of **my** boat") == ["[Get]", "[out]", "of", "[my]", "boat"]
  expect shown("un*believ*able") == ["un[believ]able"]
}

test "stars that mark nothing are lettered" {
  expect shown("half *open") == ["half", "*open"]
  expect shown("2 * 3 * 4") == ["2", "*", "3", "*", "4"]
  expect shown("d*** that d*** gull") == ["d***", "that", "d***", "gull"]
  expect shown("d*mn *you*") == ["d*mn", "[you]"]
  expect shown(`\*sigh\*`) == ["*sigh*"]
}

test "bleeps keep their stars" {
  for line in ["f**k this s**t", "What the f*ck is this sh*t?", "You #@*%! piece of $*@#!"] {
    expect shown(line).join(" ") == line
  }
}

test "stars beside other punctuation still mark a phrase" {
  expect shown(`"*Get out*," I said--*right now*!`).join(" ")
    == `"[Get] [out]," I said--[right] [now]!`
}

test "stars inside a word still pair with others in that word" {
  expect shown("Un*real* *un*real f*ck*ng *f*ck*") == ["Un[real]", "[un]real", "f[ck]ng", "[f]ck*"]
}

test "a phrase is written with one pair of stars, unless they'd be inside a word" {
  for line in ["*ghost stories*.", "Un*real* *man*,", "*so* *un*real"] {
    expect write(parse(line)) == line
  }
}

// An escaped character, a run of stars, or any other character.
fn tokens_of(text: Str) -> List<Text> {
  var tokens = List<Text>()
  for char in text.chars {
    previous = tokens.last() else ""
    if (previous == `\` and char is '*' | '\\') or (previous.starts_with("*") and char == '*') {
      tokens[tokens.size - 1].push_char(char)
    } else {
      tokens.push("{char}")
    }
  }

  tokens
}

fn is_inside(tokens: [Text], at: Int) -> Bool {
  tokens.get(at - 1) == "a" and tokens.get(at + 1) == "a"
}

// Stars close the latest that could open a phrase, or else the latest since then that are inside a
// word. If either end is inside a word, both have to be in that word.
fn partner_of(end: Int, tokens: [Text], pairs: [(Int, Int)]) -> Int? {
  if end == 0 or tokens[end - 1] == " " { return none }
  phrase_end = pairs.last_where(((start, _)) => not is_inside(tokens, start))?.1 else -1
  openers = List
    .filled_by(end, at => Int(at))
    .filter(at => at > phrase_end and tokens[at] is "*" | "**" and tokens[at + 1] != " ")
  outer = openers.last_where(at => not is_inside(tokens, at) and not pairs.any(it => it.1 == at))
  since = max(outer else -1, pairs.last()?.1 else -1)
  inner = openers.last_where(at => at > since and is_inside(tokens, at))
  [outer, inner].filter_map(start => start).first_where(start => {
    tokens[start] == tokens[end]
      and not (tokens[start..end].has(" ") and (is_inside(tokens, start) or is_inside(tokens, end)))
  })
}

// A plain version of `parse`, which looks back from each run of stars for the one that it closes.
fn plainly_parsed(text: Str) -> List<Word> {
  tokens = tokens_of(text)
  var pairs = List<(Int, Int)>()
  for end in 0..tokens.size {
    if partner_of(end, tokens, pairs) is some(start) { pairs.push((start, end)) }
  }

  var found: List<Word> = [Word { letters: [] }]
  for at, token in tokens {
    if token == " " { found.push(Word { letters: [] }) }
    if token == " " or pairs.any(((start, end)) => at == start or at == end) { continue }
    is_bold = pairs.any(((start, end)) => start < at < end)
    is_escape = token.size == 2 and token.starts_with(`\`)
    for char in token[if is_escape { 1 } else { 0 }..].chars {
      found[found.size - 1].letters.push(Letter { char, is_bold })
    }
  }

  found.filter(word => not word.letters.is_empty())
}

test "every short line, tidy or not, is read as the plain version reads it" {
  var lines: List<Text> = [""]
  for _ in 0..8 {
    lines = lines.flat_map(line => ["a", " ", "*", `\`].map(key => "{line}{key}"))
    for line in lines { expect (line, parse(line)) == (line, plainly_parsed(line)) }
  }
}

// A word as a writer types it, and as `shown` should have it outside a phrase.
table Typed     | text: Str          | meant: Str {
  plain         | "gull"             | "gull"
  bleep         | "f*ck"             | "f*ck"
  long_bleep    | "s**t!"            | "s**t!"
  signs         | "#@*%!"            | "#@*%!"
  more_signs    | "$*&"              | "$*&"
  figures       | "2*3"              | "2*3"
  accented      | "é*ж"              | "é*ж"
  stressed_part | "un*believ*able"   | "un[believ]able"
  stressed_more | "un**believ**able" | "un[believ]able"
}

type Stars = Int where 0 <= it <= 2

test "a line keeps its bleeps and its emphasis, however they're mixed" (
  phrases: [([Typed; 2], Stars); 4],
) {
  var line = List<Text>(), meant = List<Text>()
  for (said, stars) in phrases {
    marks = "*".repeat(stars)
    line.push("{marks}oh {said[0].text} {said[1].text}{marks}")
    for word in ["oh", said[0].meant, said[1].meant] {
      meant.push(if stars == 0 { word } else { "[{word.replace("[", "").replace("]", "")}]" })
    }
  }

  expect shown(line.join(" ")) == meant
  expect shown(write(parse(line.join(" ")))) == meant
}

type Key = a | star | backslash | question

table typed(key: Key) -> Char {
  :a         => 'a'
  :star      => '*'
  :backslash => '\\'
  :question  => '?'
}

test "written words read back with their emphasis" (keys: List<List<(Key, Bool)>>) {
  words = keys.filter(word => not word.is_empty()).map(word => Word {
    letters: word.map(((key, is_bold)) => Letter { char: typed(key), is_bold }),
  })

  expect parse(write(words)) == words
}

// These include an accent, and the two halves of a Korean syllable, which Unicode joins up.
const joining_keys: List<Text> = ["e", "\u{301}", "\u{1100}", "\u{1161}", " ", "*", `\`]

test "whatever was typed is written back with its accents as they were" {
  var lines: List<Text> = [""]
  for _ in 0..5 {
    lines = lines.flat_map(line => joining_keys.map(key => "{line}{key}"))
    for line in lines {
      expect (line, parse(write(parse(line)))) == (line, parse(line))
    }
  }
}
