// Breaks a balloon's words into lines that stack as an oval, and fits the oval round them.
import ./ellipses
import ./geometry { Oval, Point, rounded }
import ./line_breaks
import ./pieces
import ./typesetting { cap_height, leading }
import ./words { Word }

// The least air between the corner of a line and the outline.
const side_padding = 10
const top_padding = 7

// The air that the claims promise on every side, whatever the padding is.
const least_air = 7

// Width over height. A balloon looks best near the first, and isn't offered far outside the others.
const best_aspect = 1.6
const least_aspect = 0.7
const most_aspect = 4.2

const most_alternatives = 6

// `breaks` has the position of the first word of each line after the first.
pub data Stack { breaks: List<Int>, lines: List<List<Word>>, half_width: Int, half_height: Int }

pub fn Stack.oval_at(self, center: Point) -> Oval {
  Oval { center, half_width: @half_width, half_height: @half_height }
}

// No line is wider than the middle one, or than the wider of the middle two.
pub spec fn bulges(lines: [List<Word>]) -> Bool {
  lines.size > 0 and every line in lines {
    typesetting.line_width(line) <= typesetting.line_width(lines[(lines.size - 1) / 2])
      or typesetting.line_width(line) <= typesetting.line_width(lines[lines.size / 2])
  }
}

// Every line lies inside an oval of this size that's centered on them, with air to spare.
pub spec fn encloses(half_width: Int, half_height: Int, lines: [List<Word>]) -> Bool {
  half_width > 0 and half_height > 0 and every at, line in lines {
    clears_line(half_width, half_height, typesetting.line_width(line), at, lines.size)
  }
}

spec fn clears(half_width: Int, half_height: Int, widths: [Int]) -> Bool {
  half_width > 0 and half_height > 0 and every line, width in widths {
    clears_line(half_width, half_height, width, line, widths.size)
  }
}

spec fn clears_line(half_width: Int, half_height: Int, width: Int, line: Int, count: Int) -> Bool {
  ellipses.is_within(side_reach(width), line_reach(line, count), half_width, half_height)
}

// These run from the middle of a balloon to the far edge of the air round a line.
spec fn side_reach(width: Int) -> Int { width / 2 + 1 + least_air }

spec fn line_reach(line: Int, count: Int) -> Int {
  ((2 * line + 1 - count) * leading / 2).abs() + cap_height / 2 + least_air
}

// The stack with these breaks, or none if that has an empty line or isn't widest in the middle.
pub fn with_breaks(said: [Word], breaks: [Int]) -> Stack? {
  claim if result is some(stack) {
    stack.lines.flat_map(line => line) == said and bulges(stack.lines)
  }

  claim if result is some(stack) { encloses(stack.half_width, stack.half_height, stack.lines) }

  lines = pieces.cut(said, breaks)
  if lines.size > 1 and lines.any(line => line.is_empty()) { return none }
  widths = lines.map(line => typesetting.line_width(line))
  middle = max(widths[(widths.size - 1) / 2], widths[widths.size / 2])
  if widths.any(width => width > middle) { return none }
  fitted(breaks, lines)
}

fn fitted(breaks: [Int], take lines: List<List<Word>>) -> Stack {
  claim result.lines == old lines and encloses(result.half_width, result.half_height, result.lines)

  (half_width, half_height) = fit_oval(lines.map(line => typesetting.line_width(line)))
  Stack { breaks, lines, half_width, half_height }
}

// If the search finds no oval, the words go on one line.
pub fn best(said: [Word]) -> Stack {
  claim result.lines.flat_map(line => line) == said and bulges(result.lines)
  claim encloses(result.half_width, result.half_height, result.lines)

  breaks = candidates(said).min_by(ugliness)?.breaks else []
  with_breaks(said, breaks) else fitted([], pieces.cut(said, []))
}

// The stacks for a letterer to choose among, from the widest to the tallest. They're the best for
// each number of lines, and then the runners-up if there's room.
pub fn alternatives(said: [Word]) -> List<Stack> {
  ranked = candidates(said).sorted_by(ugliness)
  var winners = List<Stack>(), runners_up = List<Stack>()
  for rank, stack in ranked {
    if rank > 0 and not least_aspect <= aspect(stack) <= most_aspect { continue }
    if winners.any(winner => winner.lines.size == stack.lines.size) {
      runners_up.push(stack)
    } else {
      winners.push(stack)
    }
  }

  var offered = winners + runners_up
  offered.truncate(most_alternatives)
  offered.sorted_by(stack => stack.lines.size)
}

fn candidates(said: [Word]) -> List<Stack> {
  widths = said.map(typesetting.width_of)
  likely = rounded((F64(typesetting.line_width(said)) / (F64(leading) * best_aspect)).sqrt())
  var found = List<Stack>()

  // No stack is narrower than its longest word, so a very long one calls for fewer lines.
  fewest = min(likely - 2, typesetting.line_width(said) / (widths.max() else 1) - 1)
  for line_count in max(fewest, 1)..=min(likely + 4, said.size) {
    found.append(
      line_breaks.propose(widths, line_count).filter_map(breaks => with_breaks(said, breaks))
    )
  }

  found
}

fn aspect(stack: Stack) -> F64 { F64(stack.half_width) / F64(stack.half_height) }

// A ragged stack needs a larger oval, so the area measures that too.
fn ugliness(stack: Stack) -> Int {
  stretch = (aspect(stack) / best_aspect).ln()
  rounded(F64(stack.half_width * stack.half_height) * (1.0 + stretch * stretch))
}

// The half width and half height of the smallest oval that clears the corners of every line.
fn fit_oval(widths: [Int]) -> (Int, Int) {
  proved require every width in widths { width >= 0 }
  claim clears(result.0, result.1, widths)

  text_reach = corner_height(0, widths.size)
  half_height = List
      .filled_by(12, step => text_reach + 8 + step * text_reach / 20)
      .min_by(down => half_width_for(widths, down) * down)
    else panic("there are twelve")
  half_width = half_width_for(widths, half_height)

  // One long line would otherwise get a cigar.
  taller = max(half_height, min(half_width / 3, 2 * text_reach + 16))
  prove every line, width in widths {
    clears_line(half_width, taller, width, line, widths.size)
  } by {
    stays_clear(half_width, half_height, half_width, taller, width, line, widths.size)
  }

  (half_width, taller)
}

fn half_width_for(widths: [Int], half_height: Int) -> Int {
  proved require half_height > 1 and every width in widths { width >= 0 }
  claim clears(result, half_height, widths)

  var half_width = half_height * 3 / 4
  for line, width in widths {
    invariant every done in 0..line {
      clears_line(half_width, half_height, widths[done], done, widths.size)
    }

    (x, y) = (width / 2 + side_padding, corner_height(line, widths.size))
    needed = ellipses.half_width_through(x, y, half_height)
    wider = max(half_width, needed)
    proof ellipses.stays_within(
      x - 1,
      y,
      needed,
      half_height,
      side_reach(width),
      wider,
      half_height,
    )
    prove every done in 0..line {
      clears_line(wider, half_height, widths[done], done, widths.size)
    } by {
      stays_clear(half_width, half_height, wider, half_height, widths[done], done, widths.size)
    }

    half_width = wider
  }

  half_width
}

proof fn stays_clear(a: Int, b: Int, wider: Int, taller: Int, width: Int, line: Int, count: Int) {
  require 0 < a <= wider
    and 0 < b <= taller
    and width >= 0
    and clears_line(a, b, width, line, count)
  claim clears_line(wider, taller, width, line, count)

  x = side_reach(width)
  ellipses.stays_within(x, line_reach(line, count), a, b, x, wider, taller)
}

fn corner_height(line: Int, line_count: Int) -> Int {
  line_offset(line, line_count).abs() + cap_height / 2 + top_padding
}

// How far the middle of a line is below the middle of its balloon.
pub fn line_offset(line: Int, line_count: Int) -> Int {
  // The page draws each line where `encloses` takes it to be.
  claim result.abs() + cap_height / 2 + least_air == line_reach(line, line_count)

  (2 * line + 1 - line_count) * leading / 2
}
