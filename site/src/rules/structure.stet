// The changes that the page makes to a comic's pages, panels and faces.
import ./comics { Comic, Face, Page, Panel, Place }
import ./layouts { Spot }
import ./speeches { Speech }

// Figures stand low in a panel, which leaves its top for the balloons.
const standing_spots = [2500, 7500, 5000, 1000, 9000].map(across => Spot { across, down: 7400 })

pub fn add_page(edit comic: Comic) {
  ids = comic.unused_ids(2)
  comic.pages.push(Page { id: ids[0], panels: [Panel { id: ids[1] }] })
}

pub fn add_panel(edit comic: Comic, at: Place) {
  if comic.pages[at.page].panels.size == layouts.most_panels { return }
  id = comic.unused_id()
  comic.pages[at.page].panels.insert(at.panel, Panel { id })
}

// Puts a copy straight after a panel, unless its page is full.
pub fn duplicate_panel(edit comic: Comic, place: Place) {
  claim if old comic.pages[place.page].panels.size == layouts.most_panels {
    comic == old comic
  } else {
    twin = comic.pages[place.page].panels[place.panel + 1]
    gains_only(twin, place.panel + 1, old comic.pages[place.page], comic.pages[place.page])
      and is_copy(old comic.panel_at(place), twin)
      and is_separate(twin, old comic)
  }

  // No face or line of the copy can be taken for anything that was there.
  claim if old comic.pages[place.page].panels.size < layouts.most_panels {
    twin = comic.pages[place.page].panels[place.panel + 1]
    (every face in twin.faces { old comic.place_of(face.id) is none })
      and every speech in twin.speeches { old comic.place_of(speech.id) is none }
  }

  claim comic.title == old comic.title and comic.pages.size == old comic.pages.size
  claim every at, page in old comic.pages { at == place.page or comic.pages[at] == page }

  if comic.pages[place.page].panels.size == layouts.most_panels { return }
  original = comic.panel_at(place)
  duplicate = copy_of(original, comic.unused_ids(original.ids().size))
  comic.pages[place.page].panels.insert(place.panel + 1, duplicate)
}

// `ids` has one for the panel, and then one for each face and each line. Fixed cuts stay behind,
// since the writer was never asked about the copy.
fn copy_of(panel: Panel, ids: [Int]) -> Panel {
  faces = List.filled_by(panel.faces.size, at => Face { ..panel.faces[at], id: ids[1 + at] })
  said = List.filled_by(panel.speeches.size, turn => Speech {
    ..panel.speeches[turn],
    id: ids[1 + faces.size + turn],
    struck: none,
  })

  Panel { ..panel, id: ids[0], faces, speeches: said }
}

// Whether a page has this panel as number `at`, and is otherwise as it was.
spec fn gains_only(panel: Panel, at: Int, before: Page, after: Page) -> Bool {
  after == Page { ..before, panels: after.panels }
    and after.panels == before.panels[..at] + [panel] + before.panels[at..]
}

// Whether two panels differ only in their ids, and in that the second has no fixed cuts.
spec fn is_copy(panel: Panel, twin: Panel) -> Bool {
  twin == Panel { ..panel, id: twin.id, faces: twin.faces, speeches: twin.speeches }
    and twin.faces.size == panel.faces.size
    and twin.speeches.size == panel.speeches.size
    and every at, face in panel.faces { twin.faces[at] == Face { ..face, id: twin.faces[at].id } }
    and every turn, speech in panel.speeches {
      twin.speeches[turn] == Speech { ..speech, id: twin.speeches[turn].id, struck: none }
    }
}

// Whether everything in a panel has an id of its own, which the comic doesn't use.
spec fn is_separate(panel: Panel, comic: Comic) -> Bool {
  ids = panel.ids()
  every at, id in ids { not comic.ids().has(id) and not ids[..at].has(id) }
}

// The face is named for the first speaker in the panel who hasn't got one.
pub fn mark_face(edit comic: Comic, place: Place, spot: Spot, id: Int) {
  edit panel = comic.panel_at(place)
  speakers = panel.speeches.filter(speech => speech.voice.has_tail).map(speech => speech.speaker)
  name = speakers.first_where(speaker => panel.face_of(speaker) is none) else ""
  panel.faces.push(Face { id, name, spot })
}

// The usual place for a face that's furthest from those already there.
pub fn standing_room(panel: Panel) -> Spot {
  standing_spots.min_by(
    spot => -(panel.faces.map(face => (face.spot.across - spot.across).abs()).min() else 0)
  ) else panic("there are five")
}

pub fn change_face(edit comic: Comic, id: Int, change: fn(edit Face)) {
  place = comic.place_of(id) else return
  for edit face in comic.panel_at(place).faces {
    if face.id == id { change(edit face) }
  }
}
