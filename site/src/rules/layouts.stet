// The ways to divide a page into panels, and places within a panel.
import json { Json }
import ./geometry { Point, Rect }

pub const page_width = 1280
pub const page_height = 1640
pub const paper = Rect { left: 0, top: 0, width: page_width, height: page_height }
pub const gutter = 24
pub const most_panels = 9

const margin = 40
const whole = 10_000

pub type PanelCount = Int where 1 <= it <= most_panels

// Each tier lists the shares of its width that its panels get, and `heights` shares out the page.
pub table Layout | label: Str     | tiers: List<List<Int>>            | heights: List<Int> {
  splash         | "Splash"       | [[1]]                             | [1]
  halves         | "Halves"       | [[1], [1]]                        | [1, 1]
  big_finish     | "Big finish"   | [[1], [1]]                        | [1, 2]
  widescreen     | "Widescreen"   | [[1], [1], [1]]                   | [1, 1, 1]
  opener         | "Opener"       | [[1], [1, 1]]                     | [3, 2]
  payoff         | "Payoff"       | [[1, 1], [1]]                     | [2, 3]
  sandwich       | "Sandwich"     | [[1], [1, 1], [1]]                | [1, 1, 1]
  quarters       | "Quarters"     | [[1, 1], [1, 1]]                  | [1, 1]
  strips         | "Strips"       | [[1], [1], [1], [1]]              | [1, 1, 1, 1]
  establishing   | "Establishing" | [[1], [1, 1], [1, 1]]             | [4, 5, 5]
  cliffhanger    | "Cliffhanger"  | [[1, 1], [1, 1], [1]]             | [1, 1, 1]
  belt           | "Belt"         | [[1, 1], [1], [1, 1]]             | [1, 1, 1]
  six_grid       | "Six grid"     | [[1, 1], [1, 1], [1, 1]]          | [1, 1, 1]
  brickwork      | "Brickwork"    | [[3, 2], [2, 3], [3, 2]]          | [1, 1, 1]
  quickening     | "Quickening"   | [[1], [1, 1], [1, 1, 1]]          | [1, 1, 1]
  busy_middle    | "Busy middle"  | [[1, 1], [1, 1, 1], [1, 1]]       | [1, 1, 1]
  banner         | "Banner"       | [[1], [1, 1, 1], [1, 1, 1]]       | [1, 1, 1]
  eight_grid     | "Eight grid"   | [[1, 1], [1, 1], [1, 1], [1, 1]]  | [1, 1, 1, 1]
  slowing        | "Slowing"      | [[1, 1, 1], [1, 1, 1], [1, 2]]    | [1, 1, 1]
  nine_grid      | "Nine grid"    | [[1, 1, 1], [1, 1, 1], [1, 1, 1]] | [1, 1, 1]
}

Layout is Json

pub fn suiting(count: PanelCount) -> List<Layout> {
  Layout.all.filter(layout => layout.tiers.sum(tier => tier.size) == count)
}

// The panels' frames, in the order that they're read.
pub fn Layout.frames(self) -> List<Rect> {
  var frames = List<Rect>()
  for tier, (top, height) in divide(page_height, @heights) {
    for (left, width) in divide(page_width, @tiers[tier]) {
      frames.push(Rect { left, top, width, height })
    }
  }

  frames
}

// The start and the length of each share of one side of the page.
fn divide(side: Int, shares: [Int]) -> List<(Int, Int)> {
  room = side - 2 * margin - gutter * (shares.size - 1)
  List.filled_by(shares.size, at => {
    start = room * shares[..at].sum() / shares.sum()
    end = room * shares[..at + 1].sum() / shares.sum()
    (margin + at * gutter + start, end - start)
  })
}

pub type Share = Int where 0 <= it <= whole

// A place in a panel, in ten-thousandths of its width and height. So nothing can be dragged out of
// its panel, and trying another layout changes no saved position.
pub data Spot is Json { across: Share, down: Share }

pub const middle = Spot { across: whole / 2, down: whole / 2 }

pub fn Spot.point_in(self, frame: Rect) -> Point {
  Point {
    x: frame.left + length_of(@across, frame.width),
    y: frame.top + length_of(@down, frame.height),
  }
}

// The spot at this point, or the nearest one if that's outside the frame.
pub fn spot_at(point: Point, frame: Rect) -> Spot {
  Spot {
    across: share_of(point.x - frame.left, frame.width),
    down: share_of(point.y - frame.top, frame.height),
  }
}

fn length_of(share: Share, side: Int) -> Int { (share * side + whole / 2) / whole }

fn share_of(length: Int, side: Int) -> Share { (length * whole / side).clamp(0, whole) }
