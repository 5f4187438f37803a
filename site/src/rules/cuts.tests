import ./staging { numbered_speech }

fn split_panel(text: Str, splits: [Bool]) -> Panel {
  Panel { id: 1, speeches: [numbered_speech(2, text, splits)] }
}

// Each word, with the number of its balloon.
fn homes(speech: Speech) -> List<(Text, Int)> {
  var found = List<(Text, Int)>()
  for at, part in speech.words_by_balloon() {
    for word in part {
      found.push((words.write([word]), speech.balloons[at].spot.across))
    }
  }

  found
}

test "a cut takes the word that was struck, and not its twin in another balloon" {
  panel = apply(split_panel("No. No.", [true]), Set.of([Cut { speech: 2, word: 0 }]))
  expect homes(panel.speeches[0]) == [("No.", 1)]
}

test "a cut keeps the emphasis and the bleeps of the words that are left" {
  panel = split_panel("Un*real* *man*, this f*cking sh*t is just wild.", [])
  left = apply(panel, Set.of([Cut { speech: 2, word: 6 }])).speeches[0].words()
  expect words.plain_text(left) == "Unreal man, this f*cking sh*t is wild."
  expect left.flat_map(word => word.runs()).filter(run => run.has_emphasis()).map(run => run.text())
    == ["real", "man"]
}

type Said = no | yes | stressed

test "every word that's spared stays in its balloon" (line: [(Said, Bool); 7], splits: [Bool; 6]) {
  text = line.map(((said, _)) => if said == :stressed { "*no*" } else { said.name }).join(" ")
  panel = split_panel(text, splits)
  var struck = Set<Cut>(), spared = List<(Text, Int)>()
  for at, home in homes(panel.speeches[0]) {
    if line[at].1 { struck.add(Cut { speech: 2, word: at }) } else { spared.push(home) }
  }

  expect homes(apply(panel, struck).speeches[0]) == spared
}
