// Scripts that the tests of revisions share.
import unicode
import ./comics { Comic }
import ./layouts { Spot }
import ./manuscript { Beat, Line, Manuscript }
import ./sample
import ./speeches { Voice }

// A comic as its writer would type it, with names in capitals and no directions.
pub fn script_of(comic: Comic) -> Text {
  var text = "{comic.title}\n"
  for at, page in comic.pages {
    text.add("PAGE {at + 1}\n")
    for number, panel in page.panels {
      text.add("PANEL {number + 1}. {panel.description}\n")
      for speech in panel.speeches { text.add("{unicode.upper(speech.speaker)}: {speech.text}\n") }
    }
  }

  text
}

// The sample's script, with each passage replaced by the one that it's paired with.
pub fn sample_with(replacements: [(Str, Str)]) -> Text {
  var text = script_of(sample.story())
  for (passage, replacement) in replacements {
    expect text.count(passage) == 1
    text = text.replace(passage, replacement)
  }

  text
}

pub const kitchen = """
  PANEL 3. The kitchen. Wren fills in a form.
  WREN: So nobody needs the light.
  ODO: I said no *ships*. Tea?

  """

// The sample, with a tail aimed and a cut fixed in every line.
pub fn staged_sample() -> Comic {
  var comic = sample.story()
  for edit page in comic.pages {
    for edit panel in page.panels {
      for edit speech in panel.speeches {
        (speech.tail, speech.struck) = (Spot { across: speech.id, down: 9000 }, [0])
      }
    }
  }

  comic
}

// What a writer may do to a page, a panel or a line.
pub type Verb =
  | retitle
  | add_page
  | drop_page
  | swap_pages
  | add_panel
  | drop_panel
  | swap_panels
  | describe
  | add_line
  | drop_line
  | swap_lines
  | repeat_line
  | lengthen
  | shorten
  | unstress
  | recast
  | whisper

pub data Stroke { verb: Verb, page: u8, panel: u8, line: u8 }
pub type Strokes = List<Stroke> where it.size <= 12

// The sample's script, after the writer has been at it.
pub fn redrafted(strokes: [Stroke]) -> Manuscript {
  var script = manuscript.parse(sample_with([]))
  for stroke in strokes {
    at = Int(stroke.page) % script.pages.size
    match stroke.verb {
      :retitle => script.title = if stroke.page % 2 == 0 { "" } else { "Low Tide" }
      :add_page => script.pages.insert(at, [Beat { description: "Open sea." }])
      :drop_page => if script.pages.size > 1 { _ = script.pages.remove(at) }
      :swap_pages => script.pages.swap(at, 0)
      else => redraft_page(edit script.pages[at], stroke)
    }
  }

  if script.line_count() == 0 { script.pages[0][0].lines.push(gull) }
  script
}

const gull = Line { speaker: "GULL", voice: Voice.spoken, text: "Caw, *caw*." }

fn redraft_page(edit beats: List<Beat>, stroke: Stroke) {
  at = Int(stroke.panel) % beats.size
  match stroke.verb {
    :add_panel => if beats.size < 9 { beats.insert(at, Beat { lines: [gull] }) }
    :drop_panel => if beats.size > 1 { _ = beats.remove(at) }
    :swap_panels => beats.swap(at, 0)
    :describe => beats[at].description = if stroke.line % 2 == 0 { "" } else { "Fog." }
    else => redraft_lines(edit beats[at].lines, stroke)
  }
}

fn redraft_lines(edit lines: List<Line>, stroke: Stroke) {
  if lines.is_empty() or stroke.verb == :add_line {
    return lines.insert(Int(stroke.line) % (lines.size + 1), gull)
  }

  at = Int(stroke.line) % lines.size
  line = copy lines[at]
  match stroke.verb {
    :drop_line => _ = lines.remove(at)
    :swap_lines => lines.swap(at, 0)
    :repeat_line => lines.push(line)
    :lengthen => lines[at].text = "Well, *now*. {line.text}"
    :shorten => lines[at].text = line.text.cut_last('.').0.cut_last('.').0
    :unstress => lines[at].text = line.text.replace("*", "")
    :recast => lines[at].speaker = "GANNET"
    else => lines[at].voice = :whisper
  }
}
