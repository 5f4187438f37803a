fn two_pages() -> Comic {
  first = Panel {
    id: 2,
    faces: [Face { id: 3, name: "odo ", spot: layouts.middle }],
    speeches: [Speech(4, "Odo", "Who's there?"), Speech(9, "Wren", "Me.")],
  }

  Comic {
    title: "Test",
    pages: [
      Page { id: 1, panels: [first] },
      Page { id: 5, panels: [Panel { id: 6 }, Panel { id: 7, speeches: [Speech(8, "", "Hm.")] }] },
    ],
  }
}

test "things are found by their ids" {
  comic = two_pages()
  expect comic.place_of(8) == Place { page: 1, panel: 1 }
  expect comic.speech(9)?.text == "Me." and comic.speech(3) is none
  expect comic.unused_id() == 10
}

test "names match whatever their case and spacing" {
  comic = two_pages()
  expect comic.cast() == ["Odo", "Wren"]
  expect comic.pages[0].panels[0].face_of("ODO")?.id == 3
}

test "anything can be removed but the last page and its last panel" {
  var comic = two_pages()
  for id in [3, 4, 6] { comic.remove(id) }
  expect comic.ids() == [1, 2, 9, 5, 7, 8]
  for id in [1, 5, 7] { comic.remove(id) }
  expect comic.ids() == [5, 7, 8]
}

test "a chosen layout comes back when it suits again" {
  var page = Page { ..two_pages().pages[1], chosen_layout: :big_finish }
  page.panels.push(Panel { id: 20 })
  expect page.layout() == :widescreen
  _ = page.panels.pop()
  expect page.layout() == :big_finish
}
