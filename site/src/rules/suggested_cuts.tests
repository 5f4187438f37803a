// Nothing fits in this, so every cut is made.
const keyhole = Rect { left: 0, top: 0, width: 20, height: 20 }

fn panel_of(text: Str) -> Panel { Panel { id: 1, speeches: [Speech(2, "Odo", text)] } }

fn trimmed(text: Str, frame: Rect) -> Text {
  cuts.apply(panel_of(text), suggest(panel_of(text), frame)).speeches[0].text
}

test "emphasis, questions and the last sentence are spared" {
  text = "Hello there. It is *very* late. Who is it? I am cold. Do just come in."
  expect trimmed(text, keyhole) == "It is *very* late. Who is it? Do come in."
}

test "a filler that does some work is spared, and a title ends no sentence" {
  text = "Ask Mr. Finch, a very old man, but not just yet."
  expect trimmed(text, keyhole) == text
}

// A word beside a filler, and whether the filler has to stay when it follows or precedes that word.
table Neighbor | text: Str  | keeps_next: Bool | keeps_previous: Bool {
  a            | "a"        | true             | false
  an           | "an"       | true             | false
  the          | "the"      | true             | false
  plain_not    | "not"      | true             | false
  plain_never  | "never"    | true             | false
  cannot       | "cannot"   | true             | false
  isnt         | "isn't"    | true             | false
  wont         | "won’t"    | true             | false
  plain_and    | "and"      | false            | true
  plain_or     | "or"       | false            | true
  much         | "much"     | false            | true
  knot         | "knot"     | false            | false
  whenever     | "whenever" | false            | false
  want         | "want"     | false            | false
  anns         | "Ann's"    | false            | false
  order        | "order"    | false            | false
  sand         | "sand"     | false            | false
}

// Ways to type the word before a filler, and the word after it.
const leads: List<Text> = ["%", "*%*", "“%", "'%", "(%", "…%", "well—%"]
const follows: List<Text> = ["%", "*%*", "%.", "%,", "%?!", "%.”", "%'", "%…", "%—well"]

fn typings(word: Str, forms: [Text]) -> List<Text> {
  cases: List<Text> = [word, word.upper_ascii(), word[..1].upper_ascii() + word[1..]]
  cases.flat_map(cased => forms.map(form => form.replace("%", cased)))
}

fn expect_suggested(text: Str, is_suggested: Bool) {
  expect (text, not suggest(panel_of(text), keyhole).is_empty()) == (text, is_suggested)
}

test "a filler is suggested unless a word beside it needs it, however that word is typed" {
  set_time_limit(60s)
  filler = fillers[each(0..fillers.size)]
  for neighbor in Neighbor.all {
    for lead in typings(neighbor.text, leads) {
      expect_suggested("{lead} {filler} so", not neighbor.keeps_next)
    }

    for follow in typings(neighbor.text, follows) {
      expect_suggested("So {filler} {follow}", not neighbor.keeps_previous)
    }
  }

  expect_suggested("So {filler}", true)
}

test "“isn't” keeps a filler across a pause, and “not” doesn't" {
  expect trimmed("It isn't… just a rock.", keyhole) == "It isn't… just a rock."
  expect trimmed("Ready or not, just come.", keyhole) == "Ready or not, come."
}

test "cutting stops as soon as the panel fits" {
  text =
    "I rowed for really very many hours. The sea was rough. My arms are tired and sore. Let me in."
  var stages = List<Text>()
  for step in reverse 25..125 {
    side = 4 * step
    stage = trimmed(text, Rect { ..keyhole, width: side, height: side })
    if not stages.has(stage) { stages.push(stage) }
  }

  expect stages == [
    text,
    "I rowed for really many hours. The sea was rough. My arms are tired and sore. Let me in.",
    "I rowed for really very many hours. The sea was rough. Let me in.",
    "I rowed for really many hours. The sea was rough. Let me in.",
    "I rowed for very many hours. The sea was rough. Let me in.",
    "I rowed for many hours. The sea was rough. Let me in.",
    "I rowed for really very many hours. Let me in.",
    "I rowed for really many hours. Let me in.",
    "I rowed for many hours. Let me in.",
    "The sea was rough. Let me in.",
    "Let me in.",
  ]
}

test "a small cut is given back if a large one is needed anyway" {
  opening = "I rowed all night long through the worst storm that anyone on this coast can remember."
  frame = Rect { ..keyhole, width: 400, height: 400 }
  expect trimmed("{opening} Brr. Do just let me in.", frame) == "Brr. Do just let me in."
}

table Token   | text: Str {
  plain       | "sea"
  filler      | "very"
  bold_filler | "*very*"
  half_bold   | "re*ally*"
  stop        | "end."
  bold_stop   | "end*!*"
  question    | "why?"
}

test "the deepest cuts spare all emphasis, each question mark and the last sentence" (
  tokens: [Token; 10],
) {
  panel = panel_of(tokens.map(token => token.text).join(" "))
  struck = suggest(panel, keyhole)
  last_stop = tokens[..9].find_last_where(token => token is :stop | :bold_stop | :question) else -1
  for cut in struck {
    expect tokens[cut.word] is :plain | :filler | :stop
    expect cut.word <= last_stop or (cut.word > last_stop + 1 and tokens[cut.word] == :filler)
  }
}

test "half of a sentence is never offered as a whole one" {
  text = each("I work for the U.S. Navy.", "Are you… sure?", "Did J. Smith call?", "Run for it! …")
  expect trimmed(text, keyhole) == text
}

const middles: List<Text> = [
  "the sea", "the U.S. Navy", "J. Smith", "(Dr. Finch)", "“Mr. Finch”", "it at 5 p.m. Friday",
  "gulls etc. here", "it… Odo", "it... Odo", "it . . . Odo", "“Stop!” there", "it! — there",
]

const ends: List<Text> = ["today.", "today!", "“today.”", "(today).", "at 5."]

test "a suggested cut takes the whole of a sentence, whatever stops are inside it" {
  for middle in middles {
    for end in ends {
      sentence = "We saw {middle} {end}"
      expect trimmed("{sentence} {sentence}", keyhole) == sentence
    }
  }

  // A letterer may not bother with capitals, since the proof has nothing else.
  expect trimmed("we saw it. we ran.", keyhole) == "we ran."
}

test "cuts are found for thousands of speeches" {
  set_time_limit(60s)
  panel = Panel {
    id: 0,
    speeches: List.filled_by(4000, id => Speech(id, "Odo", "It is really late. Go.")),
  }

  frame = Rect { ..keyhole, width: 14_000, height: 14_000 }
  struck = suggest(panel, frame)
  expect struck.size > 100
    and crowding.percent(lettering.letter_panel(cuts.apply(panel, struck), frame)) == 35
}
