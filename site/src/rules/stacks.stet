// Breaks a balloon's words into lines that stack as an oval, and fits the oval round them.
import ./geometry { Oval, Point, rounded }
import ./line_breaks
import ./pieces
import ./typesetting { cap_height, leading }
import ./words { Word }

// The least air between the corner of a line and the outline.
const side_padding = 10
const top_padding = 7

// Width over height. A balloon looks best near the first, and isn't offered far outside the others.
const best_aspect = 1.6
const least_aspect = 0.7
const most_aspect = 4.2

const most_alternatives = 6

// `breaks` has the position of the first word of each line after the first.
pub data Stack { breaks: List<Int>, lines: List<List<Word>>, half_width: Int, half_height: Int }

pub fn Stack.oval_at(self, center: Point) -> Oval {
  Oval { center, half_width: @half_width, half_height: @half_height }
}

// No line is wider than the middle one, or than the wider of the middle two.
pub spec fn bulges(lines: [List<Word>]) -> Bool {
  lines.size > 0 and every line in lines {
    typesetting.line_width(line) <= typesetting.line_width(lines[(lines.size - 1) / 2])
      or typesetting.line_width(line) <= typesetting.line_width(lines[lines.size / 2])
  }
}

// The stack with these breaks, or none if that has an empty line or isn't widest in the middle.
pub fn with_breaks(said: [Word], breaks: [Int]) -> Stack? {
  claim if result is some(stack) {
    stack.lines.flat_map(line => line) == said and bulges(stack.lines)
  }

  lines = pieces.cut(said, breaks)
  if lines.size > 1 and lines.any(line => line.is_empty()) { return none }
  widths = lines.map(line => typesetting.line_width(line))
  middle = max(widths[(widths.size - 1) / 2], widths[widths.size / 2])
  if widths.any(width => width > middle) { return none }
  fitted(breaks, lines)
}

fn fitted(breaks: [Int], take lines: List<List<Word>>) -> Stack {
  (half_width, half_height) = fit_oval(lines.map(line => typesetting.line_width(line)))
  Stack { breaks, lines, half_width, half_height }
}

// If the search finds no oval, the words go on one line.
pub fn best(said: [Word]) -> Stack {
  claim result.lines.flat_map(line => line) == said and bulges(result.lines)

  breaks = candidates(said).min_by(ugliness)?.breaks else []
  with_breaks(said, breaks) else fitted([], pieces.cut(said, []))
}

// The stacks for a letterer to choose among, from the widest to the tallest. They're the best for
// each number of lines, and then the runners-up if there's room.
pub fn alternatives(said: [Word]) -> List<Stack> {
  ranked = candidates(said).sorted_by(ugliness)
  var winners = List<Stack>(), runners_up = List<Stack>()
  for rank, stack in ranked {
    if rank > 0 and not least_aspect <= aspect(stack) <= most_aspect { continue }
    if winners.any(winner => winner.lines.size == stack.lines.size) {
      runners_up.push(stack)
    } else {
      winners.push(stack)
    }
  }

  var offered = winners + runners_up
  offered.truncate(most_alternatives)
  offered.sorted_by(stack => stack.lines.size)
}

fn candidates(said: [Word]) -> List<Stack> {
  widths = said.map(typesetting.width_of)
  likely = rounded((F64(typesetting.line_width(said)) / (F64(leading) * best_aspect)).sqrt())
  var found = List<Stack>()
  for line_count in max(likely - 2, 1)..=min(likely + 4, said.size) {
    found.append(
      line_breaks.propose(widths, line_count).filter_map(breaks => with_breaks(said, breaks))
    )
  }

  found
}

fn aspect(stack: Stack) -> F64 { F64(stack.half_width) / F64(stack.half_height) }

// A ragged stack needs a larger oval, so the area measures that too.
fn ugliness(stack: Stack) -> Int {
  stretch = (aspect(stack) / best_aspect).ln()
  rounded(F64(stack.half_width * stack.half_height) * (1.0 + stretch * stretch))
}

// The half width and half height of the smallest oval that clears the corners of every line.
fn fit_oval(widths: [Int]) -> (Int, Int) {
  text_reach = corner_height(0, widths.size)
  ovals = List.filled_by(12, step => {
    half_height = text_reach + 8 + step * text_reach / 20
    (half_width_for(widths, half_height), half_height)
  })

  (half_width, half_height) =
    ovals.min_by(((across, down)) => across * down) else panic("there are twelve")

  // One long line would otherwise get a cigar.
  (half_width, max(half_height, min(half_width / 3, 2 * text_reach + 16)))
}

fn half_width_for(widths: [Int], half_height: Int) -> Int {
  var half_width = half_height * 3 / 4
  for line, width in widths {
    rise = F64(corner_height(line, widths.size)) / F64(half_height)
    half_width =
      max(half_width, rounded(F64(width / 2 + side_padding) / (1.0 - rise * rise).sqrt()))
  }

  half_width
}

fn corner_height(line: Int, line_count: Int) -> Int {
  line_offset(line, line_count).abs() + cap_height / 2 + top_padding
}

// How far the middle of a line is below the middle of its balloon.
pub fn line_offset(line: Int, line_count: Int) -> Int { (2 * line + 1 - line_count) * leading / 2 }
