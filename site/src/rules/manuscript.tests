import ./flags
import ./lettering
import ./new_comic

const script = """
  Low Tide

  PAGE ONE (two panels)
  Panel 1 - A beach at 6:30.
  1. CAPTION: Dawn.
  2. OLD CRAB (whispering): There's one rule
  down here: *sideways*.
  Page me if it floods.

  The tide comes in.
  PANEL 2.
  Page:

  Why?
  PAGE 2
  """

fn outline(text: Str) -> List<List<Text>> {
  parse(text).pages.map(beats => beats.map(beat => {
    beat.description
      + beat.lines.map(line => " [{line.speaker}|{line.voice.name}|{line.text}]").join("")
  }))
}

test "a writer's script is read, and what isn't dialogue is kept" {
  expect parse(script).title == "Low Tide"
  expect outline(script) == [
    [
      "(two panels) A beach at 6:30. The tide comes in. [CAPTION|narration|Dawn.] [OLD CRAB|whisper|There's one rule down here: *sideways*. Page me if it floods.]",
      " [Page|spoken|Why?]",
    ],
    [""],
  ]
}

test "dialogue needs no headings" {
  expect outline("ODO (thinks): Tea.\nAt 4:15.") == [[" [ODO|thought|Tea. At 4:15.]"]]
}

test "a script is lettered cleanly, as a comic that can be saved" {
  comic = new_comic.from_script(parse(script))
  expect lettering.letter_page(comic.pages[0]).flat_map(scene => flags.find(scene, 1)).is_empty()
  expect Set.of(comic.ids()).size == 8
}

test "a script with no dialogue, or too many panels on a page, is refused" {
  expect parse("PAGE 1\nA beach.").fault() is not none
  expect parse("PAGE 1\nPAGE 2\n" + "PANEL 1\nA: Hi.\n".repeat(10)).fault()
    == "Page 2 has 10 panels, and a page holds up to 9."
}

test "the lines of a script can come in any order" (picks: List<u8>) {
  lines = script.lines()
  shuffled = parse(picks.map(pick => lines[Int(pick) % lines.size]).join("\n"))
  expect shuffled.pages.all(beats => not beats.is_empty())
}

test "credits make no page" {
  expect outline("Tides\nWriter: Ann\nPAGE 1\nA: Hi.") == [["Writer: Ann [A|spoken|Hi.]"]]
}

// These scripts have " / " for a line break.
fn pasted(text: Str) -> List<List<Text>> { outline(text.replace(" / ", "\n")) }

test "a long name in capitals starts a speech" {
  expect pasted("ANN: Hi. / MAN IN THE HAT: Go away.")
    == [[" [ANN|spoken|Hi.] [MAN IN THE HAT|spoken|Go away.]"]]
  expect pasted(
    "PAGE 1 / PANEL 1 / ANN: Hi. / MAN IN THE HAT: Go *away*. / VOICE ON THE RADIO (whispering): Run."
  ) == [[" [ANN|spoken|Hi.] [MAN IN THE HAT|spoken|Go *away*.] [VOICE ON THE RADIO|whisper|Run.]"]]
}

test "a colon in a sentence or a time starts no speech" {
  expect pasted(
    "PAGE 1 / PANEL 1 / ANN: There is one rule / down here: sideways. / The first rule is: never run."
  ) == [[" [ANN|spoken|There is one rule down here: sideways. The first rule is: never run.]"]]
  expect pasted("ANN: GO. / BE AT THE DOCK BY 6:30.")
    == [[" [ANN|spoken|GO. BE AT THE DOCK BY 6:30.]"]]
}

test "a name keeps its digits, and loses its line number" {
  expect pasted(
    "PAGE 1 / PANEL 1 / 1ST COP: Freeze! / 2. 2ND COP: Now! / 3 ANN: No. / 4) COP 2: Yes."
  ) == [[" [1ST COP|spoken|Freeze!] [2ND COP|spoken|Now!] [ANN|spoken|No.] [COP 2|spoken|Yes.]"]]
}

test "a time of day or a line number isn't a name" {
  expect pasted("PANEL 1 / 5pm: the kitchen. / 2.: a cup. / ANN: Hi.")
    == [["5pm: the kitchen. 2.: a cup. [ANN|spoken|Hi.]"]]
}

test "the words after a direction stay in the name" {
  expect pasted(
    "ANN (off) AND BO (whispering): Hi. / Bo (thinks) to Ann: Yo. / CAP (Ann) CONT'D: So."
  ) == [[" [ANN AND BO|whisper|Hi.] [Bo to Ann|thought|Yo.] [CAP CONT'D|narration|So.]"]]
}

test "a direction may be left open or have a stop after it, and isn't sought in a sentence" {
  expect pasted(
    "ANN (whispering: Hi. / BO (off), (thinks).: Yo. / DO NOT GO IN (ever) he said: no."
  ) == [[" [ANN|whisper|Hi.] [BO|thought|Yo. DO NOT GO IN (ever) he said: no.]"]]
}

test "a word that touches a heading's number is kept" {
  expect pasted("PAGE 1 / PANEL 1—Wide shot. / ANN: Hi. / Panel 2.Close on Bo. / BO: Yo.")
    == [["Wide shot. [ANN|spoken|Hi.]", "Close on Bo. [BO|spoken|Yo.]"]]
  expect pasted("PAGE 1(splash) / PAGE TWENTY—One panel / PAGE TWO-Two panels")
    == [["(splash)"], ["One panel"], ["Two panels"]]
}

test "a heading's number may have a hyphen in it, and ends at a dash" {
  expect pasted("PAGE TWENTY-ONE / PANEL 1 / ANN: Hi. / PAGE 22 - 3 panels / PANEL 1 / BO: Yo.")
    == [[" [ANN|spoken|Hi.]"], ["3 panels [BO|spoken|Yo.]"]]
}

test "a spread makes two pages, and has its panels on the first" {
  expect pasted(
    "PAGE 1 / PANEL 1 / ANN: Look. / PAGES 2-3 / PANEL 1 / BO: The city. / PAGES FOUR AND FIVE (spread) / PANEL 1 / BO: The sea. / PAGE 6 / PANEL 1 / ANN: Home."
  )
    == [
      [" [ANN|spoken|Look.]"],
      [" [BO|spoken|The city.]"],
      [""],
      ["(spread) [BO|spoken|The sea.]"],
      [""],
      [" [ANN|spoken|Home.]"],
    ]
  expect pasted("PAGES 1 and a map / PAGES 3-9") == [["and a map"], [""], [""], [""]]
}

test "a spread's description may start with a number" {
  expect pasted("PAGES 4—Two armies / PAGES 6 - 6 panels / PAGES 22-3 (wide) / PAGES 24-25 Sea")
    == [["Two armies"], [""], ["6 panels"], [""], ["(wide)"], [""], ["Sea"], [""]]
}

test "page 1 needs no heading before a spread" {
  expect pasted("{each("", "Tides / PANEL 1 / ")}ANN: Look. / PAGES 2-3 / PANEL 1 / BO: The city.")
    == [[" [ANN|spoken|Look.]"], [" [BO|spoken|The city.]"], [""]]
}

test "credits make no page before a spread" {
  (title, heading) = each(("Title: Tides", "PAGES 1-2"), ("Tides", "PAGES 2-3"))
  expect pasted("{title} / Writer: Ann / {heading} / A: Hi.")
    == [["Writer: Ann [A|spoken|Hi.]"], [""]]
}

test "page 1 needs no heading before PAGE 2" {
  text = "The Pier / PANEL 1 / ANN: Hello. / PANEL 2 / BO: Hi. / PAGE 2 / ANN: Bye."
  expect parse(text.replace(" / ", "\n")).title == "The Pier"
  expect pasted(text) == [[" [ANN|spoken|Hello.]", " [BO|spoken|Hi.]"], [" [ANN|spoken|Bye.]"]]
}

test "credits make no page before PAGE 2" {
  expect pasted("The Pier / WRITER: Ann Lee / PAGE 2 / ANN: Bye.")
    == [["WRITER: Ann Lee [ANN|spoken|Bye.]"]]
}

test "a spread of over nine panels is refused" {
  expect parse("PAGE 1\nPAGES 2-3\nPAGES 4-5\n" + "PANEL 1\nA: Hi.\n".repeat(10)).fault()
    == "Page 4 has 10 panels, and a page holds up to 9."
}

test "a page and a panel on one line start a page only when its number changes" {
  expect pasted(
    "PAGE 1, PANEL 1 / ANN: Hi. / PAGE 1, PANEL 2 / BO: Yo. / PAGE 2, PANEL 1 / ANN: Bye."
  ) == [[" [ANN|spoken|Hi.]", " [BO|spoken|Yo.]"], [" [ANN|spoken|Bye.]"]]
  expect pasted(
    "PAGE 1 Dawn. / PAGE 1 PANEL 1 A. / PAGE 2 PANEL 1 B. / PAGE 1 PANEL 2 C. / PAGE 1 D."
  ) == [["Dawn. A."], ["B."], ["C."], ["D."]]
}

test "a panel stays in its spread under either page's number" {
  expect pasted("PAGES 2-3 / PAGE 2, PANEL 1 A. / PAGE 3, PANEL 2 B. / PAGES 3-4, PANEL 1 C.")
    == [["A.", "B."], [""], ["C."], [""]]
  expect pasted("PAGE 2 / PAGES 2-3, PANEL 1 A. / PAGE 4, PANEL 1 B.") == [["A."], [""], ["B."]]
}

fn expect_voice(voice: Voice, directions: [Str]) {
  for direction in directions {
    expect (direction, parse("ODO {direction}: Hi.").pages[0][0].lines)
      == (direction, [Line { speaker: "ODO", voice, text: "Hi." }])
  }
}

test "a direction that only resembles a voice, or denies it, is plain speech" {
  expect_voice(:spoken, [
    "(thoughtfully)",
    "(without thinking)",
    "(captivated)",
    "(cap in hand)",
    "(no longer whispering)",
  ])
}

test "any part of the directions may name the voice" {
  expect_voice(:narration, [
    "(in caption)",
    "(V.O., caption)",
    "(off) (caption)",
    "(narration)",
    "(CAP.)",
    "(thinking, caption)",
  ])
  expect_voice(:whisper, ["(whispering to Wren)", "(in a whisper)", "(no tail, whisper)"])
  expect_voice(:thought, ["(thinks)", "(thought balloon)", "(not whispering, thinking)"])
}
