import ./drafts { kitchen, sample_with, script_of }
import ./edits
import ./layouts { Spot }
import ./sample
import ./speeches { Voice }

const aim = Spot { across: 1000, down: 9000 }

fn taken_in(comic: Comic, text: Str, scope: Scope = :whole_comic, unticked: [Int] = []) -> Comic {
  revise(comic, manuscript.parse(text), scope, Set.of(unticked))
}

// A line that has everything to lose.
fn staged() -> Speech {
  var speech = Speech {
    ..Speech(1, "Old Weiß", "The lamp is out. Fetch *the oil* now."),
    voice: :whisper,
  }

  speech.split(0, 4)
  speech.restack(0, [2])
  speech.balloons[1].spot = aim
  Speech { ..speech, tail: aim, struck: [7] }
}

fn revised_to(typed: Str) -> Speech {
  revise_line(staged(), manuscript.parse(typed).pages[0][0].lines[0])
}

test "spacing, the case of a name, and markup that letters the same change nothing" {
  for typed in [
    "OLD WEISS: The lamp is out. Fetch *the oil* now.",
    "2. Old   Weiß (off):The  lamp\nis out. Fetch **the** *oil* now.",
    "OLD WEISS (whispering): The lamp is out. Fetch *the oil* now.",
  ] {
    expect revised_to(typed) == staged()
  }
}

test "a reworded line changes as if it were pasted over" {
  for text in [
    "The lamp is out. Fetch the oil now.",
    "the lamp is out. Fetch *the oil* now.",
    "Oh no! The lamp is dead. Fetch *the oil*.",
    "Fetch *the oil* now.",
    "The lamp is out",
    "",
  ] {
    var comic = comics.blank()
    comic.pages[0].panels[0].speeches = [Speech { ..staged(), id: 3 }]
    edits.rewrite(edit comic, 3, text)
    pasted = comic.pages[0].panels[0].speeches[0]
    expect revised_to("OLD WEISS: {text}") == Speech { ..pasted, id: 1, is_revised: true }
  }

  shorter = revised_to("OLD WEISS: Fetch *the oil* now.")
  expect shorter.balloons.map(balloon => balloon.spot) == [aim]
  expect (shorter.struck, shorter.tail, shorter.voice) == (none, aim, Voice.whisper)
}

test "a new speaker or voice leaves the balloons and the fixed cuts" {
  marked = Speech { ..staged(), is_revised: true }
  expect revised_to("OLD WEISS (thinks): {marked.text}") == Speech { ..marked, voice: :thought }
  expect revised_to("BO: {marked.text}")
    == Speech { ..marked, speaker: "BO", voice: :spoken, tail: none }
  expect revised_to("CAPTION: {marked.text}")
    == Speech { ..marked, speaker: "CAPTION", voice: :narration, tail: none }
}

test "the title and the descriptions are the script's, where it gives them" {
  var mine = sample.story()
  mine.pages[1].panels[3].description = "An eye as wide as\nthe harbor opens. "
  bare = sample_with([("The Night Light\n", ""), ("The spiral stairs. Odo leads.", "")])
  expect taken_in(mine, bare) == mine
  script = sample_with([("The Night Light", "Low Tide"), ("Darkness.", "Pitch black.")])
  var expected = Comic { ..mine, title: "Low Tide" }
  expected.pages[1].panels[1].description = "Pitch black."
  expect taken_in(mine, script) == expected
}

test "a line that moves to another panel starts afresh" {
  line = "WREN: And what happened then?\n"
  after = taken_in(sample.story(), sample_with([(line, ""), (kitchen, kitchen + line)]))
  moved = after.pages[0].panels[2].speeches[2]
  expect after.speech(153) is none and not sample.story().ids().has(moved.id) and moved.is_revised
}

test "pages and panels take their staging with them when they're reordered" {
  var shuffled = sample.story()
  shuffled.pages.swap(0, 2)
  shuffled.pages[1].panels.reverse()
  expect taken_in(sample.story(), script_of(shuffled)) == shuffled
}

test "marks add up, and an unticked line stays as it is" {
  first = taken_in(sample.story(), sample_with([("Tea?", "Gin?")]))
  script = sample_with([("Tea?", "Rum?"), ("Zzz…", "Hm."), ("Midnight.\nWREN", "One.\nWREN")])
  second = taken_in(first, script, unticked: [134, 213])
  expect second.speech(134) == first.speech(134) and second.speech(213) == first.speech(213)
  expect second.ids().filter(id => second.speech(id)?.is_revised == true) == [134, 334]
}

test "one page is revised alone, however unlike it the script is" {
  before = sample.story()
  script = "Another Title\nPAGE 1\nPANEL 1\nANN: Hi."
  after = taken_in(before, script, scope: :page(1))
  expect after == Comic { ..before, pages: [before.pages[0], after.pages[1], before.pages[2]] }
  expect after.pages[1].panels.map(panel => panel.faces) == [before.pages[1].panels[0].faces]
}

test "a script is refused as any is, and for one page if it has several" {
  for text in ["", "PANEL 1\nANN: Hi.\n".repeat(10)] {
    script = manuscript.parse(text)
    expect fault(script, each(Scope.whole_comic, Scope.page(0))) == script.fault()
  }

  spread = manuscript.parse("PAGES 2-3\nANN: Hi.")
  expect fault(spread, :whole_comic) is none and fault(spread, :page(0)) is not none
}

test "new ids are found when the highest is in use" {
  comic = Comic { title: "", pages: [Page { id: 0, panels: [Panel { id: 4294967295 }] }] }
  expect taken_in(comic, script_of(sample.story())).has_sound_ids()
}
