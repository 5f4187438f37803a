import test_tabs { BrowserTab, css, open_tab, wait }
import ./driving { answer, copy_note, duplicate, not_asked_yet, number_of, question, tab_with }
import ./rules/comics { Comic, Page, Panel }
import ./rules/speeches { Speech }

with test_tabs

fn area_of(tab: BrowserTab, balloon: Str) -> F64 {
  3.14159 * F64(number_of(tab, balloon, "rx") * number_of(tab, balloon, "ry"))
}

test "a bar gives the area of the balloons that are drawn, and follows an edit" {
  tab = open_tab("/")
  frame_area = 588.0 * 540.0
  both = (area_of(tab, question) + area_of(tab, answer)) * 100.0 / frame_area
  expect tab.texts(css("#bars-0 .percent"))[1] == "{both.to_fixed(0)}%"
  tab.click("Delete line 1 of panel 2")
  expect tab.is_visible(
    "Page 1, panel 2: 5 words, {(area_of(tab, answer) * 100.0 / frame_area).to_fixed(0)}%"
  )
}

test "the bars and the limit share a scale, and only crowded panels stand out" {
  tab = open_tab("/")
  wait(1s)
  bars = tab.bounding_boxes(css(".chart .bar"))
  pixels_a_percent = (tab.bounding_boxes(css(".chart .limit"))[0].x - bars[0].x) / 35.0
  labels = tab.texts(css(".chart .percent"))
  expect labels.size == 12
  for at, label in labels {
    expect label == "{(bars[at].width / pixels_a_percent).to_fixed(0)}%"
  }

  expect tab.texts(css(".chart .over .percent")) == [labels[3], labels[7]]
}

test "a bar leads to its panel" {
  tab = open_tab("/")
  tab.click(css("#bars-1 .panel-bar:nth-child(4)"))
  expect tab.name_of(css(".grip.selected")) == "GANNET: Odo? It's gone all dark, Odo."
}

test "a panel that isn't asked yet has as long a bar in the note as one that is" {
  set_time_limit(120s)
  tab = open_tab("/")
  copy_note(tab)
  duplicate(tab, 4)
  is_phone = each(false, true)
  if is_phone {
    tab.resize(390, 800)
    tab.click("Crowding")
  }

  tab.click("Ask the writer for cuts")
  wait(1s)
  expect tab.texts(css(".markup .percent"))[..2] == ["34%", "34%"]
  expect not_asked_yet(tab) == ["page 1, panel 5"]
  (bars, marks) =
    (tab.bounding_boxes(css(".markup .bar")), tab.bounding_boxes(css(".markup .limit")))
  expect bars[0].width == bars[1].width
  expect marks.map(mark => mark.x) == [marks[0].x; 3]
}

// Pages of nine panels, the first of which has this many lines. Every other page has been asked
// about.
fn comic_with(line_counts: [Int]) -> Comic {
  said = "Why would you tell me that now, after all these years?"
  var pages = List<Page>()
  for at, count in line_counts {
    id = 1000 * at
    var panels = List.filled_by(9, turn => Panel { id: id + 1 + turn })
    panels[0].speeches = List.filled_by(count, turn => Speech {
      ..Speech(id + 10 + turn, "Bo", said),
      struck: if at % 2 == 0 { [] } else { none },
    })

    pages.push(Page { id, panels })
  }

  Comic { title: "", pages }
}

test "all of the note's bars share one scale, whatever stands beside them" {
  set_time_limit(180s)
  width = each(1280, 700, 390, 320)
  tab = tab_with(comic_with([2, 2, 6, 60, 0, 0, 0, 0, 0, 2, 2]))
  tab.resize(width, 800)
  if width < 940 { tab.click("Crowding") }
  tab.click("Ask the writer for cuts")
  wait(1s)
  labels = tab.texts(css(".markup .percent"))
  expect labels.map(label => label.size) == [3, 3, 4, 5, 3, 3]
    and tab.count(css(".markup .badge")) == 3
  (bars, marks) =
    (tab.bounding_boxes(css(".markup .bar")), tab.bounding_boxes(css(".markup .limit")))
  pixels_a_percent = (marks[0].x - bars[0].x) / 35.0
  expect pixels_a_percent > 2.0 and not tab.overflows_horizontally(css(".sides > div"))
  for at, label in labels {
    expect (bars[at].x, marks[at].x) == (bars[0].x, marks[0].x)

    // A bar of over 50% is drawn broken there.
    percent = label.replace("%", "").to_int() else panic("it's a number")
    expect (bars[at].width / pixels_a_percent).round() == F64(min(percent, 50))
  }
}
