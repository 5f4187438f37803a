// Builds scripts from their parts, and expects them to be read as README.md's rules say.
import sim
import ./manuscript { Beat, Line, parse }
import ./speeches { Voice }

const line_numbers: List<Text> = ["", "7 ", "7. ", "12.", "7) ", "7)", "7.)\t", "1.2 "]

table Direction | text: Str                                  | voice: Voice {
  unsaid        | ""                                         | :spoken
  off           | "(off)"                                    | :spoken
  hushed        | " (to the man (or the door) in a whisper)" | :whisper
}

// Expects a line that follows Ann's to be a speech by `name` if it's a cue, and else to be hers.
fn expect_read(name: Str, is_cue: Bool) {
  for number in line_numbers {
    for direction in Direction.all {
      line = "{number}{name}{direction.text}: Go away."
      found = parse("ANN: Hi.\n{line}").pages[0][0].lines
      anns = Line { speaker: "ANN", voice: :spoken, text: "Hi." }
      if is_cue {
        expect found == [anns, Line { speaker: name, voice: direction.voice, text: "Go away." }]
      } else {
        expect found == [Line { ..anns, text: "Hi. {line}" }]
      }
    }
  }
}

// `most` is how many words a name may have, if this is one of them and the rest are in capitals.
table NameWord | text: Str | most: Int {
  capitals     | "HAT"     | 8
  accented     | "D’ÉTÉ"   | 8
  greek        | "ΦΩΝΗ"    | 8
  figure       | "#2"      | 8
  capitalized  | "Hat"     | 3
  mixed        | "McCOY"   | 3
  caseless     | "קול"     | 3
  lower        | "hat"     | 0
}

test "a cue never joins the speech before it, and any other line does" {
  (size, word) = (each(2..=10), NameWord.all[each(0..NameWord.all.size)])
  expect_read("MAN ".repeat(size - 1) + word.text, size <= word.most)
  expect_read(word.text + " MAN".repeat(size - 1), size <= word.most)
}

const after_digits: List<Text> = [
  "ST COP",
  "nd Cop",
  "-D MAN",
  "号",
  "B4",
  "TH MAN AT THE BACK OF THE BUS",
]

test "a speaker has the whole of the name, whatever number it starts with" (digits: u16) {
  for rest in after_digits { expect_read("{digits}{rest}", true) }

  // A bare number is a name before the colon, but a line number before a space.
  expect parse("{digits}: Hi.").pages[0][0].lines[0].speaker == "{digits}"
  expect parse("{digits} (off): Hi.").line_count() == 0
}

// What a word of a direction means.
type Sense = other | denial | cap | thought | whisper | narration

fn spellings(sense: Sense) -> List<Text> {
  match sense {
    :other => ["off", "thoughtful", "rethink", "whisperer", "captain", "recap", "nothing", "know"]
    :denial => ["no", "not", "without"]
    :cap => ["cap"]
    :thought => ["thought", "thoughts", "think", "thinks", "thinking"]
    :whisper => ["whisper", "whispers", "whispered", "whispering"]
    :narration => ["caption", "captions", "narration"]
  }
}

fn written_part(senses: [Sense]) -> Text {
  typed = senses.map(sense => {
    word = sim.one_of(spellings(sense))
    cased = sim.one_of([word, word.upper_ascii(), word[..1].upper_ascii() + word[1..]])
    sim.one_of(["%", "%", "%.", "“%”", "*%*"]).replace("%", cased)
  })

  typed.join(sim.one_of([" ", "  ", "-", "/"]))
}

fn names(part: [Sense], sense: Sense) -> Bool {
  part.find(sense) is some(at) and not part[..at].has(:denial)
}

// The words between two directions are part of the name, and set no voice.
const part_breaks: List<Text> = [",", ", ", ") (", ")(", " (", ") AND THOUGHT CAPTION ("]

type Part = List<Sense> where it.size <= 3

test "a cue gets the highest voice that a part of its directions names" (parts: [Part; 3]) {
  meant = if parts.any(part => names(part, :narration) or part == [:cap]) {
    Voice.narration
  } else if parts.any(part => names(part, :whisper)) {
    :whisper
  } else if parts.any(part => names(part, :thought)) {
    :thought
  } else {
    :spoken
  }

  for parting in part_breaks {
    directions = "({parts.map(part => written_part(part)).join(parting)}{sim.one_of([")", ""])}"
    expect parse("ODO {directions}: Hi.").pages[0][0].lines[0].voice == meant
    expect parse("CAPTION {directions}: Hi.").pages[0][0].lines[0].voice == :narration
  }
}

// A scrap of a script. Each % becomes a word that appears nowhere else.
table Scrap   | text: Str {
  word        | "%"
  spaced_word | " % "
  small_word  | " a%"
  colon       | ":"
  stop        | "."
  dash        | "—"
  direction   | "(off)"
  line_break  | "\n"
  line_number | "\n3"
  name        | "\n%"
  cue         | "\n%: "
  page        | "\nPAGE 1"
  spread      | "\nPAGES 2"
  both        | "\nPAGE 2, PANEL 1"
  panel       | "\nPanel twenty"
}

fn everything_in(script: manuscript.Manuscript) -> Text {
  var kept: List<Text> = [script.title]
  for beat in script.pages.flat_map(beats => beats) {
    kept.push(beat.description)
    kept.append(beat.lines.map(line => "{line.speaker} {line.text}"))
  }

  kept.join(" ")
}

test "every word of a script lands exactly once" (scraps: [Scrap; 60]) {
  text = List.filled_by(scraps.size, at => scraps[at].text.replace("%", "W{at}X")).join("")

  // A script with no dialogue is refused.
  kept = everything_in(parse("{text}\nANN: Hi."))
  for at, scrap in scraps { expect kept.count("W{at}X") == scrap.text.count("%") }
}

const headings: List<Text> = ["PAGE 4", "Page Twenty-one", "PANEL 12", "panel  two", "PANEL THIRTY"]

const closers: List<Text> = [
  " ", ".", ". ", ",", ":", ";", ")", "-", "–", "—", "--", ".—", " - ", " : ", ": — ",
]

const descriptions: List<Text> = ["", "Wide shot.", "3 men", "(wide)", "“Home”", "*Big* sky", "Été"]

test "a heading loses its keyword, its number and what closes it, and no more" {
  for heading in headings {
    for closer in closers {
      for description in descriptions {
        beats = parse("{heading}{closer}{description}").pages[0]
        expect beats.map(beat => beat.description) == [description]
      }
    }
  }
}

const joiners: List<Text> = ["-", "–", "—", " - ", "--", " AND ", " and ", "&", " & "]

const partings: List<Text> = [",", ", ", ".", ". ", ":", ": ", "-", " - ", "–", " — ", " ", "\t"]

const spelled: List<Text> = [
  "EIGHTEEN", "Nineteen", "TWENTY", "TWENTY-ONE", "Twenty-two", "TWENTY-THREE", "TWENTY-FOUR",
  "TWENTY-FIVE",
]

type PanelCount = Int where 1 <= it <= 10

// A page or a spread, as its writer means it.
type Leaf { is_spread: Bool, panels: PanelCount }

fn written(page: Int) -> Text {
  if Sim.below(2) == 0 { "{page}" } else { spelled[page - 18] }
}

fn page_heading(page: Int, leaf: Leaf) -> Text {
  if not leaf.is_spread { return "PAGE {written(page)}" }
  "PAGES {written(page)}{sim.one_of(joiners)}{written(page + 1)}"
}

test "each panel lands on the page that its writer meant" (leaves: [Leaf; 4]) {
  var text = "", meant = List<List<Beat>>()
  for leaf in leaves {
    page = 18 + meant.size
    has_own_line = Sim.below(2) == 0
    if has_own_line { text.add("{page_heading(page, leaf)}\n") }
    var beats = List<Beat>()
    for panel in 1..=leaf.panels {
      (description, said) = ("View {page}/{panel}.", "Line {page}/{panel}.")
      names_page = (panel == 1 and not has_own_line) or Sim.below(2) == 1
      if names_page { text.add(page_heading(page, leaf) + sim.one_of(partings)) }
      text.add("PANEL {panel} {description}\nANN: {said}\n")
      beats.push(Beat { description, lines: [Line { speaker: "ANN", voice: :spoken, text: said }] })
    }

    meant.push(beats)
    if leaf.is_spread { meant.push([Beat {}]) }
  }

  expect parse(text).pages == meant
  expect (parse(text).fault() is none) == leaves.all(leaf => leaf.panels <= 9)
}

test "an unheaded first page reads as a headed one, whatever heading comes next" (
  leaf: Leaf,
  names_panel: Bool,
) {
  heading = page_heading(18 + Sim.below(7), leaf)
  rest = "{heading}{if names_panel { sim.one_of(partings) } else { "\n" }}PANEL 1\nBO: Bye."
  first = "PANEL 1\nANN: Hi.\n".repeat(leaf.panels)
  expect parse("Tides\n{first}{rest}") == parse("Tides\nPAGE 1\n{first}{rest}")
  expect parse("ANN: Oh.\n{first}{rest}") == parse("PAGE 1\nANN: Oh.\n{first}{rest}")

  // Credits still make no page.
  expect parse("Tides\nWRITER: Ann Lee\n{rest}").line_count() == 1
}

const line_ends: List<Text> = ["\r\n", "\r", "\u{b}", "\u{c}", "\u{85}", "\u{2028}", "\u{2029}"]

test "a script reads the same however its lines end" (scraps: [Scrap; 30]) {
  text = scraps.map(scrap => scrap.text.replace("%", "W")).join("")
  for end in line_ends { expect parse(text.replace("\n", end)) == parse(text) }

  // A page break beside a line's end isn't a blank line, which would end a speech.
  expect parse(text.replace("\n", "\n\u{c}")) == parse(text)
}
