// Searches for line breaks that follow the outline of an oval. It only proposes them, and
// `stacks.with_breaks` decides whether they'll do.
import ./geometry { rounded }
import ./typesetting { word_space }

// How many drafts are carried from one line to the next.
const beam_size = 40

// How much worse a waist in the stack is than a line that misses its target by as much.
const waist_penalty = 12

// The lines so far. `ends` has the position after each one's last word.
data Draft { ends: List<Int> = [], widths: List<Int> = [], cost: Int = 0 }

// Up to two ways to break words of these widths into `line_count` lines.
pub fn propose(word_widths: [Int], line_count: Int) -> List<List<Int>> {
  total = word_widths.sum() + word_space * (word_widths.size - line_count)
  targets = target_widths(total, line_count)
  var drafts: List<Draft> = [Draft {}]
  for line in 0..line_count {
    // A draft that has fallen behind or run ahead will pay for that in the lines to come.
    due = targets[..line + 1].sum()
    drafts = drafts.flat_map(draft => with_next_line(draft, word_widths, targets))
    drafts.sort_by(draft => draft.cost + (draft.widths.sum() - due).pow(2) / (line_count - line))
    drafts.truncate(beam_size)
  }

  drafts.truncate(2)
  drafts.map(draft => copy draft.ends[..line_count - 1])
}

// Shares `total` among the lines, as the chords of an oval do.
fn target_widths(total: Int, line_count: Int) -> List<Int> {
  chords = List.filled_by(line_count, line => {
    height = F64(2 * line + 1 - line_count) / (F64(line_count) + 0.2)
    rounded((1.0 - height * height).sqrt() * 1000.0)
  })

  whole = chords.sum()
  chords.map(chord => total * chord / whole)
}

fn with_next_line(draft: Draft, word_widths: [Int], targets: [Int]) -> List<Draft> {
  target = targets[draft.ends.size]
  lines_after = targets.size - draft.ends.size - 1
  start = draft.ends.last() else 0
  var endings = List<(Int, Int)>(), width = -word_space
  for at in start..word_widths.size - lines_after {
    width += word_space + word_widths[at]
    endings.push((at + 1, width))
    if lines_after > 0 and width > target * 5 / 4 { break }
  }

  // The last line has to take every word that's left.
  choices = if lines_after == 0 { 1 } else { endings.size / 2 + 2 }
  endings[max(endings.size - choices, 0)..].filter_map(((end, line_width)) => {
    extended(draft, end, line_width, targets)
  })
}

// This is none once the draft can't be widest in the middle.
fn extended(draft: Draft, end: Int, width: Int, targets: [Int]) -> Draft? {
  (line, upper_middle, lower_middle) = (draft.ends.size, (targets.size - 1) / 2, targets.size / 2)
  widths = draft.widths + [width]
  if line >= lower_middle and widths.max() != max(widths[upper_middle], widths[lower_middle]) {
    return none
  }

  growth = width - (draft.widths.last() else width)
  waist = if line <= upper_middle { -growth } else if line > lower_middle { growth } else { 0 }
  cost = (width - targets[line]).pow(2) + waist_penalty * max(waist, 0).pow(2)
  Draft { ends: draft.ends + [end], widths, cost: draft.cost + cost }
}
