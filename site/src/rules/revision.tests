import ./drafts { Strokes, kitchen, redrafted, sample_with, script_of, staged_sample }
import ./edits
import ./flags
import ./layouts { Spot }
import ./lettering
import ./new_comic
import ./sample
import ./speeches { Voice }
import ./staging { balloon_spots }

const aim = Spot { across: 1000, down: 9000 }

fn taken_in(comic: Comic, text: Str, scope: Scope = :whole_comic, unticked: [Int] = []) -> Comic {
  seat_new_lines(revise(comic, manuscript.parse(text), scope, Set.of(unticked)), comic)
}

// A line that has everything to lose.
fn staged() -> Speech {
  var speech = Speech {
    ..Speech(1, "Old Weiß", "The lamp is out. Fetch *the oil* now."),
    voice: :whisper,
  }

  speech.split(0, 4)
  speech.restack(0, [2])
  speech.balloons[1].spot = aim
  Speech { ..speech, tail: aim, struck: [7] }
}

fn revised_to(typed: Str) -> Speech {
  revise_line(staged(), manuscript.parse(typed).pages[0][0].lines[0])
}

test "spacing, the case of a name, and markup that letters the same change nothing" {
  for typed in [
    "OLD WEISS: The lamp is out. Fetch *the oil* now.",
    "2. Old   Weiß (off):The  lamp\nis out. Fetch **the** *oil* now.",
    "OLD WEISS (whispering): The lamp is out. Fetch *the oil* now.",
  ] {
    expect revised_to(typed) == staged()
  }
}

test "a reworded line changes as if it were pasted over" {
  for text in [
    "The lamp is out. Fetch the oil now.",
    "the lamp is out. Fetch *the oil* now.",
    "Oh no! The lamp is dead. Fetch *the oil*.",
    "Fetch *the oil* now.",
    "The lamp is out",
    "",
  ] {
    var comic = comics.blank()
    comic.pages[0].panels[0].speeches = [Speech { ..staged(), id: 3 }]
    edits.rewrite(edit comic, 3, text)
    pasted = comic.pages[0].panels[0].speeches[0]
    expect revised_to("OLD WEISS: {text}") == Speech { ..pasted, id: 1, is_revised: true }
  }

  shorter = revised_to("OLD WEISS: Fetch *the oil* now.")
  expect shorter.balloons.map(balloon => balloon.spot) == [aim]
  expect (shorter.struck, shorter.tail, shorter.voice) == (none, aim, Voice.whisper)
}

test "a new speaker or voice leaves the balloons and the fixed cuts" {
  marked = Speech { ..staged(), is_revised: true }
  expect revised_to("OLD WEISS (thinks): {marked.text}") == Speech { ..marked, voice: :thought }
  expect revised_to("BO: {marked.text}")
    == Speech { ..marked, speaker: "BO", voice: :spoken, tail: none }
  expect revised_to("CAPTION: {marked.text}")
    == Speech { ..marked, speaker: "CAPTION", voice: :narration, tail: none }
}

test "the title and the descriptions are the script's, where it gives them" {
  var mine = sample.story()
  mine.pages[1].panels[3].description = "An eye as wide as\nthe harbor opens. "
  bare = sample_with([("The Night Light\n", ""), ("The spiral stairs. Odo leads.", "")])
  expect taken_in(mine, bare) == mine
  script = sample_with([("The Night Light", "Low Tide"), ("Darkness.", "Pitch black.")])
  var expected = Comic { ..mine, title: "Low Tide" }
  expected.pages[1].panels[1].description = "Pitch black."
  expect taken_in(mine, script) == expected
}

test "a line that moves to another panel starts afresh" {
  line = "WREN: And what happened then?\n"
  after = taken_in(sample.story(), sample_with([(line, ""), (kitchen, kitchen + line)]))
  moved = after.pages[0].panels[2].speeches[2]
  expect after.speech(153) is none and not sample.story().ids().has(moved.id) and moved.is_revised
}

test "pages and panels take their staging with them when they're reordered" {
  var shuffled = sample.story()
  shuffled.pages.swap(0, 2)
  shuffled.pages[1].panels.reverse()
  expect taken_in(sample.story(), script_of(shuffled)) == shuffled
}

test "marks add up, and an unticked line stays as it is" {
  first = taken_in(sample.story(), sample_with([("Tea?", "Gin?")]))
  script = sample_with([("Tea?", "Rum?"), ("Zzz…", "Hm."), ("Midnight.\nWREN", "One.\nWREN")])
  second = taken_in(first, script, unticked: [134, 213])
  expect second.speech(134) == first.speech(134) and second.speech(213) == first.speech(213)
  expect second.ids().filter(id => second.speech(id)?.is_revised == true) == [134, 334]
}

test "one page is revised alone, however unlike it the script is" {
  before = sample.story()
  script = "Another Title\nPAGE 1\nPANEL 1\nANN: Hi."
  after = taken_in(before, script, scope: :page(1))
  expect after == Comic { ..before, pages: [before.pages[0], after.pages[1], before.pages[2]] }
  expect after.pages[1].panels.map(panel => panel.faces) == [before.pages[1].panels[0].faces]
}

test "a script is refused as any is, and for one page if it has several" {
  for text in ["", "PANEL 1\nANN: Hi.\n".repeat(10)] {
    script = manuscript.parse(text)
    expect fault(script, each(Scope.whole_comic, Scope.page(0))) == script.fault()
  }

  spread = manuscript.parse("PAGES 2-3\nANN: Hi.")
  expect fault(spread, :whole_comic) is none and fault(spread, :page(0)) is not none
}

test "new ids are found when the highest is in use" {
  comic = Comic { title: "", pages: [Page { id: 0, panels: [Panel { id: 4294967295 }] }] }
  expect taken_in(comic, script_of(sample.story())).has_sound_ids()
}

test "new lines find room around the faces and the balloons that stay" {
  (turn, count) = (each(0..=2), each(1..=3))
  var script = manuscript.parse(sample_with([]))
  for _ in 0..count {
    script.pages[0][4].lines.insert(turn, Line { speaker: "GULL", voice: :spoken, text: "Caw." })
  }

  after = seat_new_lines(revise(sample.story(), script, :whole_comic, Set()), sample.story())
  scene = lettering.letter_page(after.pages[0])[4]
  expect scene.balloons.size == 2 + count
  expect flags.find(scene, 5).all(flag => flag.problem is not :overlap | :overflow | :covered_face)
}

test "a panel that's all new is staged as if it were lettered" {
  script = script_of(sample.story())
  expect balloon_spots(taken_in(comics.blank(), script))
    == balloon_spots(new_comic.from_script(manuscript.parse(script)))
}

test "a line that she never typed in finds room, and one that she emptied keeps its place" {
  var comic = comics.blank()
  emptied = Speech { id: 4, speaker: "Bo", balloons: [speeches.Balloon { spot: aim }] }
  comic.pages[0].panels[0].speeches = [Speech { id: 3, speaker: "Ann" }, emptied]
  after = taken_in(comic, "ANN: Hi.\nBO: Yo.")
  expect after.ids() == comic.ids()
  expect balloon_spots(after)[0] != layouts.middle and balloon_spots(after)[1] == aim
}

test "any revision letters the script, and moves nothing" (strokes: Strokes, ticks: [Bool; 4]) {
  (before, script) = (staged_sample(), redrafted(strokes))
  unticked = Set.of(before.ids().filter(id => not ticks[id % 4]))
  after = seat_new_lines(revise(before, script, :whole_comic, unticked), before)
  expect after.has_sound_ids()
  expect after.pages.map(page => page.panels.map(panel => panel.speeches.size))
    == script.pages.map(beats => beats.map(beat => beat.lines.size))

  for at, page in after.pages {
    for number, panel in page.panels {
      mine = before.place_of(panel.id).map(place => before.panel_at(place)) else Panel { id: 0 }
      expect panel.faces == mine.faces
      for turn, speech in panel.speeches {
        expect_taken_in(speech, script.pages[at][number].lines[turn], before, unticked)
        if before.speech(speech.id) is some(earlier) { expect mine.speeches.has(earlier) }
      }
    }
  }
}

fn expect_taken_in(speech: Speech, line: Line, before: Comic, unticked: Set<Int>) {
  if unticked.has(speech.id) {
    expect speech == before.speech(speech.id)
    return
  }

  expect speech.words_by_balloon().flat_map(part => part) == words.parse(line.text)
  expect speech.speaker.upper_ascii() == line.speaker
  mine = before.speech(speech.id) else {
    expect speech.is_revised and speech.voice == line.voice
    return
  }

  expect speech.has_only_balloons_of(mine)
  is_same =
    (speech.words(), speech.speaker, speech.voice) == (mine.words(), mine.speaker, mine.voice)
  expect if is_same { speech == mine } else { speech.is_revised }
}

// Where a script gives no description hers stays, and the two then aren't identical.
test "taking in a script that describes every panel changes nothing the second time" (
  strokes: Strokes,
) {
  var script = redrafted(strokes)
  for edit beats in script.pages {
    for edit beat in beats {
      if beat.description.is_empty() { beat.description = "Night." }
    }
  }

  once = revise(staged_sample(), script, :whole_comic, Set())
  expect revise(once, script, :whole_comic, Set()) == once
}
