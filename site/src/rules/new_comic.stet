// Letters a script as a new comic, and finds a place for each balloon. revision.stet takes one into
// a comic that she already has.
import ./comics { Comic, Page, Panel }
import ./edits
import ./manuscript { Manuscript }
import ./new_ids { Supply }

pub fn from_script(script: Manuscript) -> Comic {
  require script.fault() is none

  // The pages and panels come first, since a balloon needs its panel's frame to find a place.
  var ids = Supply([]), pages = List<Page>()
  for beats in script.pages {
    id = ids.next()
    panels = beats.map(beat => Panel { id: ids.next(), description: beat.description })
    pages.push(Page { id, panels })
  }

  var comic = Comic { title: script.title, pages }
  for page, beats in script.pages {
    for panel, beat in beats {
      for line in beat.lines {
        id = ids.next()
        comic.pages[page].panels[panel].speeches.push(line.to_speech(id))
        edits.seat(edit comic, id, 0)
      }
    }
  }

  comic
}
