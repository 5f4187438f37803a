import ./drafts { staged_sample }
import ./edits
import ./geometry { Point }
import ./handles
import ./note
import ./sample

const kitchen = Place { page: 0, panel: 2 }
const lamp_room = Place { page: 0, panel: 3 }

test "a copy has its panel's description, faces and lines, but not its ids or its fixed cuts" {
  var comic = staged_sample()
  comic.panel_at(kitchen).speeches[1].is_revised = true
  var expected = copy comic, duplicate = copy comic.panel_at(kitchen)
  (duplicate.id, duplicate.faces[0].id, duplicate.faces[1].id) = (335, 336, 337)
  (duplicate.speeches[0].id, duplicate.speeches[1].id) = (338, 339)
  for edit speech in duplicate.speeches { speech.struck = none }
  expected.pages[0].panels.insert(3, duplicate)
  duplicate_panel(edit comic, kitchen)
  expect comic == expected
}

test "a page that has nine panels gets no more" {
  var comic = sample.story()
  for _ in 0..4 { duplicate_panel(edit comic, kitchen) }
  full = copy comic
  duplicate_panel(edit comic, kitchen)
  expect comic == full and full.pages[0].panels.size == 9 and full.has_sound_ids()
}

test "a copy's ids go round from the highest, and skip those in use" {
  var comic = sample.story()
  (comic.pages[1].id, comic.pages[2].id) = (4_294_967_293, 1)
  duplicate_panel(edit comic, kitchen)
  expect comic.pages[0].panels[3].ids() == [4_294_967_294, 4_294_967_295, 0, 2, 3]
}

test "typing, dragging or deleting in a panel or in its copy leaves the other alone" {
  var comic = staged_sample()
  page = each(0..3)
  panel = each(0..comic.pages[page].panels.size)
  duplicate_panel(edit comic, Place { page, panel })
  (edited, other) = each((panel, panel + 1), (panel + 1, panel))
  before = copy comic.pages[page].panels
  corner = Point { x: 0, y: 0 }
  for speech in before[edited].speeches {
    edits.rewrite(edit comic, speech.id, "Biscuit?")
    handles.move(edit comic.pages[page], :balloon(speech.id, 0), corner)
    handles.move(edit comic.pages[page], :tail(speech.id), corner)
    expect comic.speech(speech.id)?.text == "Biscuit?"
    comic.remove_speech(speech.id)
  }

  for face in before[edited].faces {
    change_face(edit comic, face.id, held => held.name = "Gull")
    handles.move(edit comic.pages[page], :face(face.id), corner)
    comic.remove(face.id)
  }

  expect comic.pages[page].panels[edited].ids() == [before[edited].id]
  comic.remove(before[edited].id)
  expect comic.pages[page].panels[panel] == before[other]
}

test "the cuts that the writer agreed to are made in the panel that was asked about, and not its copy" {
  var comic = sample.story()
  note.fix_cuts(edit comic, note.requests(comic))
  duplicate_panel(edit comic, lamp_room)
  note.make_cuts(edit comic, note.requests(comic))
  expect comic.pages[0].panels[3..5].map(panel => panel.speeches[0].words().size) == [30, 42]
}
