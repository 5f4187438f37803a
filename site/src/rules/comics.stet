// The document: a script in pages and panels, together with where everything has been put. It's
// one value, so Undo can't bring back the words without their positions.
import json { Json }
import ./geometry { Rect }
import ./layouts { Layout, Spot }
import ./names
import ./new_ids { Supply }
import ./speeches { Speech }

pub const least_radius = 30
pub const most_radius = 220

pub type Radius = Int where least_radius <= it <= most_radius
pub type Panels = List<Panel> where 1 <= it.size <= layouts.most_panels
pub type Pages = List<Page> where it.size >= 1

pub data Face is Json { key id: Int, name: Text, spot: Spot, radius: Radius = 60 }

pub data Panel is Json {
  key id: Int,
  description: Text = "",
  faces: List<Face> = [],
  speeches: List<Speech> = [],
}

pub data Page is Json { key id: Int, panels: Panels, chosen_layout: Layout = :splash }
pub data Comic is Json { title: Text, pages: Pages }

// Where a panel is, counting from zero.
pub data Place { page: Int, panel: Int }

pub fn blank() -> Comic {
  Comic { title: "", pages: [Page { id: 1, panels: [Panel { id: 2 }] }] }
}

pub fn Panel.face_of(self, speaker: Str) -> Face? {
  @faces.first_where(face => names.is_same_in_comic(face.name, speaker))
}

pub fn Panel.ids(self) -> List<Int> {
  [@id] + @faces.map(face => face.id) + @speeches.map(speech => speech.id)
}

fn Panel.holds(self, id: Int) -> Bool {
  @id == id or @faces.any(face => face.id == id) or @speeches.any(speech => speech.id == id)
}

// The chosen layout is remembered while it doesn't suit, in case a panel is put back.
pub fn Page.layout(self) -> Layout {
  suitable = layouts.suiting(@panels.size)
  if suitable.has(@chosen_layout) { @chosen_layout } else { suitable[0] }
}

pub fn Page.is_revised(self) -> Bool {
  @panels.any(panel => panel.speeches.any(speech => speech.is_revised))
}

pub fn Comic.frame_at(self, place: Place) -> Rect {
  @pages[place.page].layout().frames()[place.panel]
}

pub spec fn Comic.has_panel(self, place: Place) -> Bool {
  0 <= place.page < @pages.size and 0 <= place.panel < @pages[place.page].panels.size
}

pub fn Comic.panel_at(self, place: Place) -> edit Panel { @pages[place.page].panels[place.panel] }

pub fn Comic.speeches(self) -> List<Speech> {
  @pages.flat_map(page => page.panels.flat_map(panel => panel.speeches))
}

pub fn Comic.ids(self) -> List<Int> {
  @pages.flat_map(page => [page.id] + page.panels.flat_map(panel => panel.ids()))
}

// Whether everything has an id of its own, and none is out of all reason.
pub fn Comic.has_sound_ids(self) -> Bool {
  ids = @ids()
  Set.of(ids).size == ids.size and ids.all(id => u32.of(id) is not none)
}

pub fn Comic.unused_id(self) -> Int {
  claim not @ids().has(result) and u32.of(result) is not none

  @unused_ids(1)[0]
}

pub fn Comic.unused_ids(self, count: Size) -> List<Int> {
  claim result.size == count
  claim every id in result { not @ids().has(id) and u32.of(id) is not none }
  claim every id in result { @place_of(id) is none }
  claim every later in 0..count {
    every earlier in 0..later { result[earlier] != result[later] }
  }

  ids = @ids()
  var supply = Supply(ids), found = List<Int>()
  for _ in 0..count {
    invariant identical(supply.existing, Set.of(ids))
    invariant every taken in found {
      supply.given.has(taken) and not ids.has(taken) and u32.of(taken) is not none
    }

    found.push(supply.next())
  }

  prove every unused in found { @place_of(unused) is none } by { finds_only_listed(self, unused) }
  found
}

proof fn finds_only_listed(comic: Comic, id: Int) {
  claim comic.place_of(id) is none or comic.ids().has(id)

  place = comic.place_of(id) else return
  page = comic.pages[place.page]
  prove page.panels[place.panel].ids().has(id)
}

// Finds the panel that has this id, or that holds the face or the speech that has.
pub fn Comic.place_of(self, id: Int) -> Place? {
  claim if result is some(place) { @has_panel(place) and @panel_at(place).holds(id) }
  claim every at, page in @pages {
    every number, panel in page.panels {
      if panel.holds(id) {
        result is some(place) and (place.page < at or (place.page == at and place.panel <= number))
      }
    }
  }

  for at, page in @pages {
    if page.panels.find_where(panel => panel.holds(id)) is some(found) {
      return Place { page: at, panel: found }
    }
  }

  none
}

pub fn Comic.speech(self, id: Int) -> Speech? {
  claim if result is some(found) {
    found.id == id and @place_of(id) is some(place) and @panel_at(place).speeches.has(found)
  } else if @place_of(id) is some(place) {
    every speech in @panel_at(place).speeches { speech.id != id }
  }

  @panel_at(try @place_of(id)).speeches.first_where(speech => speech.id == id)
}

pub fn Comic.face(self, id: Int) -> Face? {
  @panel_at(try @place_of(id)).faces.first_where(face => face.id == id)
}

// Everyone who speaks or is drawn, in order of appearance.
pub fn Comic.cast(self) -> List<Text> {
  var cast = List<Text>()
  for page in @pages {
    for panel in page.panels {
      for name in panel.speeches.map(speech => speech.speaker)
          + panel.faces.map(face => face.name) {
        if not name.is_blank() and not cast.any(known => names.is_same_in_comic(known, name)) {
          cast.push(name)
        }
      }
    }
  }

  cast
}

// Whether two comics differ in nothing but the speech with this id, which keeps its turn.
pub spec fn differs_only_in(id: Int, before: Comic, after: Comic) -> Bool {
  has_same_staging(before, after) and every at, page in before.pages {
    every number, panel in page.panels {
      keeps_turns(id, panel.speeches, after.pages[at].panels[number].speeches)
    }
  }
}

spec fn keeps_turns(id: Int, before: [Speech], after: [Speech]) -> Bool {
  after.size == before.size and every turn, speech in before {
    if speech.id == id { after[turn].id == id } else { after[turn] == speech }
  }
}

// The same, but that speech may also have come, gone, or moved to another turn or panel.
pub spec fn is_same_without(id: Int, before: Comic, after: Comic) -> Bool {
  has_same_staging(before, after) and every at, page in before.pages {
    every number, panel in page.panels {
      others(id, after.pages[at].panels[number].speeches) == others(id, panel.speeches)
    }
  }
}

pub spec fn others(id: Int, said: [Speech]) -> [Speech] { said.filter(speech => speech.id != id) }

pub proof fn keeps_the_others(id: Int, before: Comic, after: Comic) {
  require differs_only_in(id, before, after)
  claim is_same_without(id, before, after)

  prove every at, page in before.pages {
    every number, panel in page.panels {
      others(id, after.pages[at].panels[number].speeches) == others(id, panel.speeches)
    }
  } by {
    keeps_others_in_panel(id, panel.speeches, after.pages[at].panels[number].speeches)
  }
}

proof fn keeps_others_in_panel(id: Int, before: [Speech], after: [Speech]) {
  require keeps_turns(id, before, after)
  claim others(id, after) == others(id, before)

  if before.size > 0 { keeps_others_in_panel(id, before[1..], after[1..]) }
}

// Whether two comics differ in nothing but their speeches.
pub spec fn has_same_staging(before: Comic, after: Comic) -> Bool {
  after.title == before.title
    and after.pages.size == before.pages.size
    and every at, page in before.pages {
      Page { ..after.pages[at], panels: page.panels } == page
        and after.pages[at].panels.size == page.panels.size
        and every number, panel in page.panels {
          Panel { ..after.pages[at].panels[number], speeches: panel.speeches } == panel
        }
    }
}

// Replaces the speech that has the same id.
pub fn Comic.put_speech(edit self, place: Place, edited: Speech) {
  claim differs_only_in(edited.id, old self, self)
  claim @pages[place.page].panels[place.panel].speeches.has(edited)
  claim if old @place_of(edited.id) == place {
    @place_of(edited.id) == place and @speech(edited.id) == edited
  }

  edit held = @pages[place.page].panels[place.panel].speeches
  turn = held.find_where(speech => speech.id == edited.id) else panic("the speech isn't there")
  held[turn] = edited
}

pub fn Comic.remove_speech(edit self, id: Int) {
  claim is_same_without(id, old self, self)
  claim every at, page in old @pages {
    every number, panel in page.panels {
      @pages[at].panels[number].speeches
        == if old @place_of(id) == (Place { page: at, panel: number }) {
          others(id, panel.speeches)
        } else {
          panel.speeches
        }
    }
  }

  place = @place_of(id) else return
  @panel_at(place).speeches.retain(speech => speech.id != id)
}

// Removes whatever has this id, unless it's the comic's only page or a page's only panel.
pub fn Comic.remove(edit self, id: Int) {
  claim loses_only(id, old self, self)

  if @pages.size > 1 and @pages.find_where(page => page.id == id) is some(at) {
    _ = @pages.remove(at)
    return
  }

  place = @place_of(id) else return
  edit panels = @pages[place.page].panels
  if panels.size > 1 and panels[place.panel].id == id {
    _ = panels.remove(place.panel)
  } else {
    panels[place.panel].faces.retain(face => face.id != id)
    panels[place.panel].speeches.retain(speech => speech.id != id)
  }
}

// Whether the thing with this id has gone, and all that wasn't in it is as it was.
spec fn loses_only(id: Int, before: Comic, after: Comic) -> Bool {
  if after.title != before.title { return false }
  if before.pages.size > 1 and before.pages.find_where(page => page.id == id) is some(gone) {
    return after.pages == before.pages[..gone] + before.pages[gone + 1..]
  }

  place = before.place_of(id) else return after == before
  after.pages.size == before.pages.size and every at, page in before.pages {
    if at == place.page {
      page_loses_only(id, place.panel, page, after.pages[at])
    } else {
      after.pages[at] == page
    }
  }
}

// `number` is that of the panel that has the id, or that holds what has.
spec fn page_loses_only(id: Int, number: Int, before: Page, after: Page) -> Bool {
  if after != (Page { ..before, panels: after.panels }) { return false }
  if before.panels.size > 1 and before.panels[number].id == id {
    return after.panels == before.panels[..number] + before.panels[number + 1..]
  }

  after.panels.size == before.panels.size and every at, panel in before.panels {
    left = after.panels[at]
    if at != number {
      left == panel
    } else {
      left == Panel { ..panel, faces: left.faces, speeches: left.speeches }
        and left.faces == panel.faces.filter(face => face.id != id)
        and left.speeches == others(id, panel.speeches)
    }
  }
}

pub fn Comic.clear_revision_marks(edit self) {
  claim has_same_staging(old self, self)
  claim every at, page in old @pages {
    every number, panel in page.panels {
      @pages[at].panels[number].speeches == panel.speeches.map(unmarked)
    }
  }

  @pages = @pages.map(page => Page {
    ..page,
    panels: page.panels.map(panel => Panel { ..panel, speeches: panel.speeches.map(unmarked) }),
  })
}

fn unmarked(speech: Speech) -> Speech {
  claim result == Speech { ..speech, is_revised: false }

  Speech { ..speech, is_revised: false }
}

pub fn first_changed_page(before: Comic, after: Comic) -> Int? {
  for at, page in after.pages {
    if before.pages.get(at) != page { return at }
  }

  none
}

pub fn from_json(text: Str) -> Comic? {
  comic = try json.try_decode<Comic>(text)
  if comic.has_sound_ids() { comic } else { none }
}
