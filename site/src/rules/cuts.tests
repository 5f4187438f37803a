// Nothing fits in this, so every cut is made.
const keyhole = Rect { left: 0, top: 0, width: 20, height: 20 }

fn panel_of(text: Str) -> Panel { Panel { id: 1, speeches: [Speech(2, "Odo", text)] } }

fn trimmed(text: Str, frame: Rect) -> Text {
  apply(panel_of(text), suggest(panel_of(text), frame)).speeches[0].text
}

test "emphasis, questions and the last sentence are spared" {
  text = "Hello there. It is *very* late. Who is it? I am cold. Do just come in."
  expect trimmed(text, keyhole) == "It is *very* late. Who is it? Do come in."
}

test "a filler that does some work is spared, and a title ends no sentence" {
  text = "Ask Mr. Finch, a very old man, but not just yet."
  expect trimmed(text, keyhole) == text
}

test "cutting stops as soon as the panel fits" {
  text =
    "I rowed for really very many hours. The sea was rough. My arms are tired and sore. Let me in."
  var stages = List<Text>()
  for step in reverse 25..125 {
    side = 4 * step
    stage = trimmed(text, Rect { ..keyhole, width: side, height: side })
    if not stages.has(stage) { stages.push(stage) }
  }

  expect stages == [
    text,
    "I rowed for really many hours. The sea was rough. My arms are tired and sore. Let me in.",
    "I rowed for really very many hours. The sea was rough. Let me in.",
    "I rowed for really many hours. The sea was rough. Let me in.",
    "I rowed for very many hours. The sea was rough. Let me in.",
    "I rowed for many hours. The sea was rough. Let me in.",
    "I rowed for really very many hours. Let me in.",
    "I rowed for really many hours. Let me in.",
    "I rowed for many hours. Let me in.",
    "The sea was rough. Let me in.",
    "Let me in.",
  ]
}

test "a small cut is given back if a large one is needed anyway" {
  opening = "I rowed all night long through the worst storm that anyone on this coast can remember."
  frame = Rect { ..keyhole, width: 400, height: 400 }
  expect trimmed("{opening} Brr. Do just let me in.", frame) == "Brr. Do just let me in."
}
