import ./staging { numbered_speech }

const left = Spot { across: 2000, down: 2000 }
const right = Spot { across: 8000, down: 3000 }

fn parts(speech: Speech) -> List<Text> { speech.words_by_balloon().map(part => words.write(part)) }

fn split_speech() -> Speech {
  var speech = Speech(1, "Odo", "The lamp is out. Fetch *the oil* now.")
  speech.split(0, 4)
  speech.balloons[0].spot = left
  speech.balloons[1].spot = right
  speech
}

fn rewritten(text: Str) -> Speech {
  var speech = split_speech()
  speech.rewrite(text)
  speech
}

test "emphasis carries across a split, and a join undoes it" {
  var speech = split_speech()
  speech.split(1, 2)
  expect parts(speech) == ["The lamp is out.", "Fetch *the*", "*oil* now."]
  speech.join(1)
  expect speech == split_speech()
}

test "a split stays between its words as others come and go" {
  expect parts(rewritten("Oh no! The lamp is out. Fetch the oil."))
    == ["Oh no! The lamp is out.", "Fetch the oil."]
  expect parts(rewritten("Lamp out. Fetch oil now.")) == ["Lamp out.", "Fetch oil now."]
  expect parts(rewritten("The lamp is out. Again! Fetch the oil now."))
    == ["The lamp is out. Again!", "Fetch the oil now."]
  expect parts(rewritten("The lamp is dead. Get the oil now."))
    == ["The lamp is dead.", "Get the oil now."]
}

test "a balloon goes with its last word, and the other stays put" {
  expect rewritten("The lamp is out.").balloons.map(balloon => balloon.spot) == [left]
  expect rewritten("Fetch the oil now.").balloons.map(balloon => balloon.spot) == [right]
  expect rewritten("").balloons == [Balloon { spot: left }]
}

test "chosen breaks outlast a typo, and their number outlasts a new word" {
  var speech = Speech(1, "Odo", "no no no no no no no no no no")
  speech.restack(0, [2, 5, 8])
  speech.rewrite("no no no no no on no no no no")
  expect speech.balloons[0].breaks == [2, 5, 8]
  speech.rewrite("no no no no no on no no no no no")
  expect speech.balloons[0].breaks.size == 3
}

test "saved breaks that don't make an oval are replaced" {
  said = words.parse("lighthouse in fog")
  expect (Balloon { breaks: [1, 2] }).stack(said) == stacks.best(said)
}

type Step = rewrite(List<Bool>) | split(u8, u8) | join(u8)

test "no edit leaves an empty balloon or stale breaks" (steps: List<Step>) {
  var speech = split_speech()
  for step in steps {
    match step {
      :rewrite(answers) =>
        speech.rewrite(answers.map(is_yes => if is_yes { "yes" } else { "*no*" }).join(" "))
      :split(choice, count) => {
        part = Int(choice) % speech.balloons.size
        size = speech.words_by_balloon()[part].size
        if size > 1 { speech.split(part, 1 + Int(count) % (size - 1)) }
      }
      :join(choice) => if speech.balloons.size > 1 {
        speech.join(Int(choice) % (speech.balloons.size - 1))
      }
    }

    for at, part in speech.words_by_balloon() {
      expect not part.is_empty() or speech.text.is_empty()
      expect stacks.with_breaks(part, speech.balloons[at].breaks) is not none
    }
  }
}

type Fate = kept | stressed | deleted | replaced | followed

test "a word that outlasts an edit stays in its balloon" (fates: [Fate; 8], splits: [Bool; 7]) {
  var speech = numbered_speech(1, "0 1 2 3 4 5 6 7", splits)
  before = spot_of_each_word(speech)
  speech.rewrite(
    List
      .filled_by(8, at => match fates[at] {
        :kept => "{at}"
        :stressed => "*{at}*"
        :deleted => ""
        :replaced => "new"
        :followed => "{at} new new"
      })
      .join(" ")
  )

  after = spot_of_each_word(speech)
  for at, fate in fates {
    if fate is not :deleted | :replaced { expect after["{at}"] == before["{at}"] }
  }
}

fn spot_of_each_word(speech: Speech) -> Map<Text, Spot> {
  var spots = Map<Text, Spot>()
  for at, part in speech.words_by_balloon() {
    for word in part { spots[word.text()] = speech.balloons[at].spot }
  }

  spots
}
