// Scripts that the tests of revisions share.
import unicode
import ./comics { Comic }
import ./sample

// A comic as its writer would type it, with names in capitals and no directions.
pub fn script_of(comic: Comic) -> Text {
  var text = "{comic.title}\n"
  for at, page in comic.pages {
    text.add("PAGE {at + 1}\n")
    for number, panel in page.panels {
      text.add("PANEL {number + 1}. {panel.description}\n")
      for speech in panel.speeches { text.add("{unicode.upper(speech.speaker)}: {speech.text}\n") }
    }
  }

  text
}

// The sample's script, with each passage replaced by the one that it's paired with.
pub fn sample_with(replacements: [(Str, Str)]) -> Text {
  var text = script_of(sample.story())
  for (passage, replacement) in replacements {
    expect text.count(passage) == 1
    text = text.replace(passage, replacement)
  }

  text
}

pub const kitchen = """
  PANEL 3. The kitchen. Wren fills in a form.
  WREN: So nobody needs the light.
  ODO: I said no *ships*. Tea?

  """
