// The SVG paths of the proof's shapes.
import ../rules/geometry { Oval, Point, Segment, rounded }

const tail_half_width = 17.0
const link_half_width = 13.0

// Tails and links start this far inside a balloon, so that their outlines merge with its own.
const root_depth = 12.0

pub fn pair(point: Point) -> Text { "{point.x} {point.y}" }

// The point that's `share` of the way along a segment, and `offset` to its side.
fn beside(line: Segment, share: F64, offset: F64) -> Point {
  (dx, dy) = (F64(line.to.x - line.from.x), F64(line.to.y - line.from.y))
  sideways = offset / max(dx.hypot(dy), 1.0)
  line.from.shifted(rounded(dx * share - dy * sideways), rounded(dy * share + dx * sideways))
}

pub fn tail(line: Segment) -> Text {
  spine = Segment { from: line.from.toward(line.to, -root_depth), to: line.to }

  // One side is straighter than the other, which gives the tail a flick.
  width = if line.to.x < line.from.x { tail_half_width } else { -tail_half_width }
  going =
    "M{pair(beside(spine, 0.0, width))}Q{pair(beside(spine, 0.45, -0.2 * width))} {pair(line.to)}"
  "{going}Q{pair(beside(spine, 0.45, -0.9 * width))} {pair(beside(spine, 0.0, -width))}Z"
}

// A neck between two balloons, which narrows in the middle.
pub fn link(first: Oval, second: Oval) -> Text {
  spine = Segment {
    from: first.edge_toward(second.center).toward(first.center, root_depth),
    to: second.edge_toward(first.center).toward(second.center, root_depth),
  }

  "M{link_side(spine)}L{link_side(Segment { from: spine.to, to: spine.from })}Z"
}

fn link_side(spine: Segment) -> Text {
  (start, end) = (beside(spine, 0.0, link_half_width), beside(spine, 1.0, link_half_width))
  "{pair(start)}Q{pair(beside(spine, 0.5, -2.0))} {pair(end)}"
}

// A thought's tail is a trail of bubbles.
pub fn bubbles(line: Segment) -> List<Oval> {
  count = (rounded(line.from.distance_to(line.to)) / 26).clamp(1, 5)
  List.filled_by(
    count,
    at => geometry.circle(beside(line, F64(at + 1) / F64(count), 0.0), 2 + 2 * (count - at)),
  )
}

pub fn shoulders(head: Oval) -> Text {
  size = head.half_width
  "M{pair(head.center.shifted(-size * 3 / 2, size * 5 / 2))}c0 {-size * 21 / 10} {size * 3} {-size * 21 / 10} {size * 3} 0v2000h{-size * 3}Z"
}

// The two lines that an artist draws on a rough head. It looks to the right if `turn` is 1.
pub fn face_guides(head: Oval, turn: Int) -> Text {
  size = head.half_width
  upright = "M{pair(head.edge_at(270))}Q{pair(head.center.shifted(turn * size * 2 / 3, 0))} {pair(head.edge_at(90))}"
  "{upright}M{pair(head.edge_at(180))}Q{pair(head.center.shifted(0, size / 3))} {pair(head.edge_at(0))}"
}
