import ./manuscript
import ./new_comic

// Each script gets a last page of its own, since one that has no dialogue is refused.
fn read(text: Str) -> manuscript.Manuscript { manuscript.parse("{text}\nPAGE 99\nEND: End.") }

fn her_pages(script: manuscript.Manuscript) -> List<Page> { new_comic.from_script(script).pages }

fn paired_lines(mine: Str, theirs: Str) -> List<Int?> {
  lines(her_pages(read("PAGE 1\n{mine}"))[0].panels[0], read("PAGE 1\n{theirs}").pages[0][0])
}

fn paired_panels(mine: Str, theirs: Str) -> List<Int?> {
  panels(her_pages(read("PAGE 1\n{mine}"))[0].panels, read("PAGE 1\n{theirs}").pages[0])
}

test paired_lines {
  // Those that are identical come first, though all of these are wholly alike.
  "ANN: No.\nBO: No.\nANN: No!", "BO: No.\nANN: No!"   => [1, 2]
  "Ann: *No*.\nAnn: No.", "ANN:  No.\nANN: **No**."    => [1, 0]
  "ANN: Go.\nOld Crab: Go!\nOld Crab: Go.", "OLD  CRAB: Go." => [2]

  // One half is enough, and anything less isn't.
  "ANN: a b c", "BO: a b d"                            => [0]
  "ANN: a b c", "BO: a b d e"                          => [none]
  "ANN: Eighty-six, I'VE *said*", "BO: eightysix ive s.a.i.d … —" => [0]
  "ANN: ha ha ha", "BO: ha x y"                        => [none]
  "ANN: ha ha ha", "BO: ha ha y"                       => [0]

  // The best pair is made first, wherever it comes.
  "P: a b c d\nQ: a b c e", "R: a b c e\nS: a b x y"   => [1, none]
  "P: a b c\nQ: a b c", "R: a b c\nS: a b c\nT: a b c" => [0, 1, none]

  "ANN: a b c\nBO: d e f\nBO: g h i", "BO: x y z\nCY: u v w" => [1, none]
  "", "ANN: Hi."                                       => [none]
}

test paired_panels {
  "PANEL 1. Sea.\nPANEL 2. Sky.", "PANEL 1. Sky.\nPANEL 2. Sea."                    => [1, 0]
  "PANEL 1. Sea.\nPANEL 2. Sky.", "PANEL 1. Sky.\nPANEL 2. Land."                   => [1, none]
  "PANEL 1. Sea.\nPANEL 2. Sky.", "PANEL 1. Sea.\nPANEL 2. Land."                   => [0, 1]

  // Her description counts, though the script has none.
  "PANEL 1. A b c d e.\nANN: Hi.\nPANEL 2\nANN: Hi.", "ANN: Hi.\nPANEL 2\nANN: Hi." => [1, none]

  // Two that have no words aren't alike.
  "PANEL 1. Sea.\nPANEL 2. ?", "PANEL 1\nPANEL 2. Sea."                             => [none, 0]
}

// The rest compares with a slow model of README.md's three steps.

// There are few of these, so that ties and repeats are common.
table Token | text: Str | bare: Str? {
  no        | "no"      | "no"
  shouted   | "NO!"     | "no"
  stressed  | "*no*"    | "no"
  go        | "go"      | "go"
  sea       | "s-e-a"   | "sea"
  seven     | "7"       | "7"
  pause     | "…"       | none
}

type Name = ann | bo | cy
type Tokens = List<Token> where it.size <= 4
type Row { name: Name, tokens: Tokens }
type Rows = List<Row> where it.size <= 4
type Cell { description: Tokens, rows: Rows }
type Cells = List<Cell> where 1 <= it.size <= 3
type Sheets = List<Cells> where 1 <= it.size <= 4

fn spelled(tokens: [Token]) -> Text { tokens.map(token => token.text).join(" ") }

fn typed(sheets: [Cells]) -> manuscript.Manuscript {
  var text = ""
  for cells in sheets {
    text.add("PAGE 1\n")
    for cell in cells {
      text.add("PANEL 1 {spelled(cell.description)}\n")
      for row in cell.rows {
        text.add("{row.name.name.upper_ascii()}: {spelled(row.tokens)}\n")
      }
    }
  }

  read(text)
}

fn in_tokens(tokens: [Token]) -> List<Text> {
  tokens.filter_map(token => token.bare.map(it => "{it}"))
}

fn in_row(row: Row) -> List<Text> { in_tokens(row.tokens) + ["{row.name.name}"] }
fn in_cell(cell: Cell) -> List<Text> { in_tokens(cell.description) + cell.rows.flat_map(in_row) }

fn likeness(mine: [Text], take theirs: List<Text>) -> F64 {
  total = mine.size + theirs.size
  var shared = 0
  for word in mine {
    _ = theirs.remove(theirs.find(word) else continue)
    shared += 1
  }

  if total == 0 { 0.0 } else { F64(2 * shared) / F64(total) }
}

// Looks through every pair that's left for the best, again and again.
fn slowly<T: Equal>(
  mine: [T],
  theirs: [T],
  words_in: fn(T) -> List<Text>,
  is_last_resort: fn(Int, Int) -> Bool,
) -> List<Int?> {
  var partners: List<Int?> = List.filled(theirs.size, none)
  loop {
    var best: (Int, Int)? = none, best_score = 0.0
    for was, before in mine {
      for now, after in theirs {
        if partners.has(was) or partners[now] is not none { continue }
        var score = likeness(words_in(before), words_in(after))
        if score < 0.5 {
          score = if is_last_resort(was, now) { 0.1 } else { 0.0 }
        }

        if before == after { score = 2.0 }
        if score > best_score { (best, best_score) = ((was, now), score) }
      }
    }

    (was, now) = best else return partners
    partners[now] = was
  }
}

test "lines are paired as the slow model pairs them" (mine: Rows, theirs: Rows) {
  panel = her_pages(typed([[Cell { description: [], rows: mine }]]))[0].panels[0]
  beat = typed([[Cell { description: [], rows: theirs }]]).pages[0][0]
  expect lines(panel, beat)
    == slowly(mine, theirs, in_row, (was, now) => mine[was].name == theirs[now].name)
}

test "panels are paired as the slow model pairs them" (mine: Cells, theirs: Cells) {
  expect panels(her_pages(typed([mine]))[0].panels, typed([theirs]).pages[0])
    == slowly(mine, theirs, in_cell, (was, now) => was == now)
}

test "pages are paired as the slow model pairs them" (mine: Sheets, others: Sheets) {
  // Two pages are seldom the same by chance.
  theirs = others + [mine[0]]
  expect pages(her_pages(typed(mine))[..mine.size], typed(theirs).pages[..theirs.size])
    == slowly(mine, theirs, cells => cells.flat_map(in_cell), (was, now) => was == now)
}
