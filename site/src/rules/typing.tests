import ./layouts { Spot }

// A speech's field, in which each key is an edit of its own.
type Field { speech: Speech, caret: Int = 0, run: Run? = none }

fn Field.replace(edit self, from: Int, to: Int, typed: Str) {
  text = "{@speech.text[..from]}{typed}{@speech.text[to..]}"
  @caret = from + typed.size
  run = after_edit(@speech, text, @caret, @run)
  (@speech, @run) = (run.typed, run)
}

fn Field.type_in(edit self, keys: Str) {
  for key in keys.chars { @replace(@caret, @caret, "{key}") }
}

type Eraser = backspace | delete | selection

fn Field.erase(edit self, from: Int, to: Int, eraser: Eraser) {
  match eraser {
    :backspace => for at in reverse from..to { @replace(at, at + 1, "") }
    :delete => for _ in from..to { @replace(from, from + 1, "") }
    :selection => @replace(from, to, "")
  }
}

// So few words make many twins, which the text alone can't tell apart.
table Said | text: Str {
  no       | "no"
  yes      | "yes"
  stressed | "*no*"
}

fn text_of(said: [Said]) -> Text { said.map(word => word.text).join(" ") }
fn start_of(word: Int, said: [Said]) -> Int { said[..word].sum(it => it.text.size + 1) }
fn end_of(word: Int, said: [Said]) -> Int { start_of(word + 1, said) - 1 }

// Its speech is split after each of these words, and its balloons are numbered by their spots.
fn field_of(said: [Said], splits: [Bool]) -> Field {
  var speech = Speech(1, "Odo", text_of(said))
  for at in reverse 0..splits.size {
    if splits[at] { speech.split(0, at + 1) }
  }

  for at in 0..speech.balloons.size { speech.balloons[at].spot = Spot { across: at, down: 0 } }
  Field { speech }
}

// The number of each word's balloon.
fn Field.homes(self) -> List<Int> {
  var found = List<Int>()
  for at, part in @speech.words_by_balloon() {
    found.grow_by(part.size, @speech.balloons[at].spot.across)
  }

  found
}

type Position = Int where 0 <= it < 6
type Count = Int where 0 <= it <= 3

test "words that are typed in place of some of a balloon's go in that balloon" (
  said: [Said; 6],
  splits: [Bool; 5],
  first: Position,
  more: Count,
  eraser: Eraser,
  fresh: [Said; 3],
  count: Count,
) {
  var field = field_of(said, splits)
  before = field.homes()
  last = min(first + more, before.count(home => home <= before[first]) - 1)
  field.erase(start_of(first, said), end_of(last, said), eraser)
  field.type_in(text_of(fresh[..count]))
  expect field.homes() == before[..first] + List.filled(count, before[first]) + before[last + 1..]
}

test "words that are typed against a word go in its balloon" (
  said: [Said; 6],
  splits: [Bool; 5],
  word: Position,
  is_after: Bool,
  fresh: [Said; 2],
) {
  var field = field_of(said, splits)
  before = field.homes()
  field.caret = if is_after { end_of(word, said) } else { start_of(word, said) }
  field.type_in(if is_after { " {text_of(fresh)}" } else { "{text_of(fresh)} " })
  expect field.homes() == before[..word] + List.filled(2, before[word]) + before[word..]
}

test "erasing a few letters anywhere and typing them again changes nothing" (
  said: [Said; 6],
  splits: [Bool; 5],
  place: u8,
  more: Count,
  eraser: Eraser,
) {
  var field = field_of(said, splits)
  text = text_of(said)
  from = Int(place) % text.size
  to = min(from + 1 + more, text.size)
  field.erase(from, to, eraser)
  field.type_in(text[from..to])
  expect field.speech == field_of(said, splits).speech
}

test "a speech that's typed afresh isn't split where it happens to match the old one" (
  said: [Said; 6],
  eraser: Eraser,
  fresh: [Said; 8],
) {
  var field = field_of(said, [false, true, false, true])
  field.erase(0, text_of(said).size, eraser)
  field.type_in(text_of(fresh))
  expect field.speech.balloons.size == 1
}
