import ./flags
import ./lettering
import ./sample

const first = Place { page: 0, panel: 0 }

fn flags_in_first_panel(comic: Comic) -> List<flags.Flag> {
  flags.find(lettering.letter_page(comic.pages[0])[0], 1)
}

type Length = Int where 1 <= it <= 25

test "new speeches are seated apart, in reading order" (lengths: [Length; 5]) {
  var comic = comics.blank()
  for turn, length in lengths {
    add_speech(edit comic, first, turn, 10 + turn)
    rewrite(edit comic, 10 + turn, "word ".repeat(length))
    seat(edit comic, 10 + turn, 0)
  }

  expect flags_in_first_panel(comic).is_empty()
}

test "a new speech goes to the other party" {
  var comic = sample.story()
  add_speech(edit comic, first, 2, 1)
  add_speech(edit comic, first, 3, 2)
  expect comic.panel_at(first).speeches.map(speech => speech.speaker)
    == ["Wren", "Odo", "Wren", "Odo"]
}

test "reordering speeches moves no balloon" {
  var comic = sample.story()
  move_speech(edit comic, 113, first, 1)
  expect comic.panel_at(first).speeches == sample.story().panel_at(first).speeches.reversed()
}

test "a speech that moves to another panel finds room there" {
  var comic = sample.story()
  move_speech(edit comic, 154, first, 1)
  expect comic.panel_at(first).speeches.map(speech => speech.id) == [113, 154, 114]
  expect comic.ids().sorted() == sample.story().ids().sorted()
  expect flags_in_first_panel(comic)
    .all(flag => flag.problem is not :overlap | :overflow | :covered_face)
}
