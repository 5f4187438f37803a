import ./staging { numbered_speech }

// A speech's field, in which each key is an edit of its own.
type Field { speech: Speech, caret: Int = 0, run: Run? = none }

fn Field.replace(edit self, from: Int, to: Int, typed: Str) {
  text = "{@speech.text[..from]}{typed}{@speech.text[to..]}"
  @caret = from + typed.size
  run = after_edit(@speech, text, @caret, @run)
  (@speech, @run) = (run.typed, run)
}

fn Field.type_in(edit self, keys: Str) {
  for key in keys.chars { @replace(@caret, @caret, "{key}") }
}

type Eraser = backspace | delete | selection

fn Field.erase(edit self, from: Int, to: Int, eraser: Eraser) {
  match eraser {
    :backspace => for at in reverse from..to { @replace(at, at + 1, "") }
    :delete => for _ in from..to { @replace(from, from + 1, "") }
    :selection => @replace(from, to, "")
  }
}

// So few words make many twins, which the text alone can't tell apart.
table Said | text: Str {
  no       | "no"
  yes      | "yes"
  stressed | "*no*"
  longer   | "snow"
}

fn text_of(said: [Said]) -> Text { said.map(word => word.text).join(" ") }
fn start_of(word: Int, said: [Said]) -> Int { said[..word].sum(it => it.text.size + 1) }
fn end_of(word: Int, said: [Said]) -> Int { start_of(word + 1, said) - 1 }

fn field_of(said: [Said], splits: [Bool]) -> Field {
  Field { speech: numbered_speech(1, text_of(said), splits) }
}

// The number of each word's balloon.
fn Field.homes(self) -> List<Int> {
  var found = List<Int>()
  for at, part in @speech.words_by_balloon() {
    found.grow_by(part.size, @speech.balloons[at].spot.across)
  }

  found
}

type Position = Int where 0 <= it < 6
type Count = Int where 0 <= it <= 3

test "words that are typed in place of some of a balloon's go in that balloon" (
  said: [Said; 6],
  splits: [Bool; 5],
  first: Position,
  more: Count,
  eraser: Eraser,
  fresh: [Said; 3],
  count: Count,
) {
  var field = field_of(said, splits)
  before = field.homes()
  last = min(first + more, before.count(home => home <= before[first]) - 1)
  field.erase(start_of(first, said), end_of(last, said), eraser)
  field.type_in(text_of(fresh[..count]))
  expect field.homes() == before[..first] + List.filled(count, before[first]) + before[last + 1..]
}

test "words that are typed against a word go in its balloon" (
  said: [Said; 6],
  splits: [Bool; 5],
  word: Position,
  is_after: Bool,
  fresh: [Said; 2],
) {
  var field = field_of(said, splits)
  before = field.homes()
  field.caret = if is_after { end_of(word, said) } else { start_of(word, said) }
  field.type_in(if is_after { " {text_of(fresh)}" } else { "{text_of(fresh)} " })
  expect field.homes() == before[..word] + List.filled(2, before[word]) + before[word..]
}

test "erasing a few letters anywhere and typing them again changes nothing" (
  said: [Said; 6],
  splits: [Bool; 5],
  place: u8,
  more: Count,
  eraser: Eraser,
) {
  var field = field_of(said, splits)
  text = text_of(said)
  from = Int(place) % text.size
  to = min(from + 1 + more, text.size)
  field.erase(from, to, eraser)
  field.type_in(text[from..to])
  expect field.speech == field_of(said, splits).speech
}

test "a speech that's typed afresh isn't split where it happens to match the old one" (
  said: [Said; 6],
  eraser: Eraser,
  fresh: [Said; 8],
) {
  var field = field_of(said, [false, true, false, true])
  field.erase(0, text_of(said).size, eraser)
  field.type_in(text_of(fresh))
  expect field.speech.balloons.size == 1
}

// The number of the balloon that each byte of the text is in, or none for a space.
fn Field.homes_by_byte(self) -> List<Int?> {
  homes = @homes()
  List.filled_by(@speech.text.size, at => {
    if @speech.text[at] == ' ' {
      none
    } else {
      homes[@speech.text[..at + 1].words().list().size - 1]
    }
  })
}

fn stretch_of(text: Str, a: u8, b: u8) -> (Int, Int) {
  from = Int(a) % text.size
  (from, from + 1 + Int(b) % (text.size - from))
}

// Two words that run together go by the first.
test "deleting leaves each word in its own balloon, or where it is if that has gone" (
  said: [Said; 6],
  splits: [Bool; 5],
  ends: (u8, u8),
  eraser: Eraser,
) {
  var field = field_of(said, splits)
  var own = field.homes_by_byte()
  (from, to) = stretch_of(text_of(said), ends.0, ends.1)
  for key in 0..(if eraser == :selection { 1 } else { to - from }) {
    start = if eraser == :backspace { to - 1 - key } else { from }
    end = if eraser == :selection { to } else { start + 1 }
    var last = field.homes_by_byte()
    standing = field.speech.balloons.map(balloon => balloon.spot.across)
    field.replace(start, end, "")
    own.remove_range(start, end)
    last.remove_range(start, end)

    var expected = List<Int>()
    for at in 0..own.size {
      home = own[at] else continue
      if at > 0 and own[at - 1] is not none { continue }
      expected.push(if standing.has(home) { home } else { last[at] else panic("it's a letter") })
    }

    expect field.homes() == expected
    expect field.speech.balloons.all(balloon => standing.has(balloon.spot.across))
  }
}

test "letters that are typed against what's left of a word leave it in its balloon" (
  said: [Said; 6],
  splits: [Bool; 5],
  ends: (u8, u8),
  eraser: Eraser,
  fresh: Said,
  skipped: Count,
) {
  var field = field_of(said, splits)
  (from, to) = stretch_of(text_of(said), ends.0, ends.1)
  field.erase(from, to, eraser)
  homes = field.homes()
  for key in fresh.text[min(skipped, fresh.text.size - 1)..].chars {
    field.type_in("{key}")
    if field.speech.text == text_of(said) or field.homes().size > homes.size { return }
    expect field.homes() == homes
  }
}

test "words that are typed against the end of a word go in its balloon, whatever else was erased" (
  said: [Said; 6],
  splits: [Bool; 5],
  first: Position,
  more: Count,
  eraser: Eraser,
  fresh: [Said; 2],
) {
  var field = field_of(said, splits)
  last = min(first + more, 5)
  field.erase(start_of(first, said), start_of(last, said) + 1, eraser)
  homes = field.homes()

  // The first letter is a new one, since retyping just what was erased restores a split.
  field.type_in("Z{text_of(fresh)} Z")
  expect field.homes() == homes[..first] + List.filled(2, homes[first]) + homes[first..]
}

test "retyping exactly what was erased restores the split" {
  var field = Field { speech: Speech(1, "Odo", "Well, come back here now.") }
  field.speech.split(0, 1)
  split = copy field.speech
  field.erase(0, 7, each(Eraser.backspace, Eraser.delete, Eraser.selection))
  field.type_in("Well, c")
  expect field.speech == split
}

test "a word that's pasted in isn't taken for an old one that began like it" {
  var field = Field { speech: Speech(1, "Odo", "I said that the end") }
  field.speech.split(0, 3)
  field.replace(0, field.speech.text.size, "I said the end")
  expect field.speech.words_by_balloon().map(part => words.write(part)) == ["I said", "the end"]
}

test "a long erasure doesn't bring a balloon back for what's typed against the rest of a word" {
  var field = field_of([Said.no; 6], [false, false, true])
  field.erase(0, "no no no n".size, :backspace)
  field.type_in("Oh, s")
  expect field.speech.text == "Oh, so no no" and field.homes() == [1, 1, 1, 1]
}

const scraps: List<Text> = ["", "", " ", "é", "è", "*", "no", "no né "]

// Each edit takes some characters on either side of the caret, and puts a scrap in their place.
test "no run of edits leaves an empty balloon, or brings one back by shortening the text" (
  said: [Said; 6],
  splits: [Bool; 5],
  word: Position,
  keys: [(Count, Count, u8); 12],
) {
  var field = field_of(said, splits)
  field.caret = start_of(word, said)
  for (back, ahead, scrap) in keys {
    before = copy field.speech
    from = before.text.first_bytes(max(field.caret - back, 0)).size
    to = before.text.first_bytes(field.caret + ahead / 2).size
    field.replace(from, to, scraps[Int(scrap) % scraps.size])
    expect field.speech.text.is_blank()
      or field.speech.words_by_balloon().all(part => part.size > 0)
    if field.speech.text.size < before.text.size {
      expect field.speech.balloons.all(
        balloon => before.balloons.any(it => it.spot == balloon.spot)
      )
    }
  }
}
