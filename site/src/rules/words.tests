// Shows each bold stretch in brackets.
fn shown(text: Str) -> List<Text> {
  parse(text).map(word => {
    word.runs().map(run => if run.has_emphasis() { "[{run.text()}]" } else { run.text() }).join("")
  })
}

test "any run of spaces parts two words" {
  expect shown("  Who  goes\nthere? ") == ["Who", "goes", "there?"]
  expect shown(" \n").is_empty()
}

test "a no-break space holds two words together" {
  expect shown("Mr.\u{a0}Finch") == ["Mr.\u{a0}Finch"]
}

test "stars mark a word, a phrase or part of a word" {
  expect shown("Not *now*!") == ["Not", "[now]!"]
  expect shown("*Get out* of **my** boat") == ["[Get]", "[out]", "of", "[my]", "boat"]
  expect shown("un*believ*able") == ["un[believ]able"]
}

test "stars that mark nothing are lettered" {
  expect shown("half *open") == ["half", "*open"]
  expect shown("2 * 3 * 4") == ["2", "*", "3", "*", "4"]
  expect shown("d*** that d*** gull") == ["d***", "that", "d***", "gull"]
  expect shown("d*mn *you*") == ["d*mn", "[you]"]
  expect shown(`\*sigh\*`) == ["*sigh*"]
}

type Key = a | star | backslash | question

table typed(key: Key) -> Char {
  :a         => 'a'
  :star      => '*'
  :backslash => '\\'
  :question  => '?'
}

test "written words read back with their emphasis" (keys: List<List<(Key, Bool)>>) {
  words = keys.filter(word => not word.is_empty()).map(word => Word {
    letters: word.map(((key, is_bold)) => Letter { char: typed(key), is_bold }),
  })

  expect parse(write(words)) == words
}
