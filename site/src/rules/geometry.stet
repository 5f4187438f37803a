// Shapes on the page, in whole units, of which a capital letter is 20 high. y grows downward.

const degrees_between_samples = 5

pub data Point { x: Int, y: Int }
pub data Rect { left: Int, top: Int, width: Int, height: Int }
pub data Oval { center: Point, half_width: Int, half_height: Int }
pub data Segment { from: Point, to: Point }

pub fn rounded(number: F64) -> Int { number.round().to_int_clamped() }

pub fn Point.shifted(self, dx: Int, dy: Int) -> Point { Point { x: @x + dx, y: @y + dy } }

pub fn Point.distance_to(self, other: Point) -> F64 { F64(other.x - @x).hypot(F64(other.y - @y)) }

// The point that's `distance` from here in the direction of `target`, or below if that's here too.
pub fn Point.toward(self, target: Point, distance: F64) -> Point {
  if self == target { return @shifted(0, rounded(distance)) }
  share = distance / @distance_to(target)
  @shifted(rounded(F64(target.x - @x) * share), rounded(F64(target.y - @y) * share))
}

pub fn Rect.right(self) -> Int { @left + @width }
pub fn Rect.bottom(self) -> Int { @top + @height }
pub fn Rect.area(self) -> Int { @width * @height }
pub fn Rect.center(self) -> Point { Point { x: @left + @width / 2, y: @top + @height / 2 } }

pub fn Rect.grown(self, margin: Int) -> Rect {
  Rect {
    left: @left - margin,
    top: @top - margin,
    width: @width + 2 * margin,
    height: @height + 2 * margin,
  }
}

pub fn Rect.holds(self, inner: Rect) -> Bool {
  @left <= inner.left
    and inner.right() <= @right()
    and @top <= inner.top
    and inner.bottom() <= @bottom()
}

pub fn Rect.nearest(self, point: Point) -> Point {
  Point { x: max(@left, min(point.x, @right())), y: max(@top, min(point.y, @bottom())) }
}

pub fn Rect.nearest_on_border(self, point: Point) -> Point {
  inside = @nearest(point)
  x = if inside.x < @center().x { @left } else { @right() }
  y = if inside.y < @center().y { @top } else { @bottom() }
  if (x - inside.x).abs() < (y - inside.y).abs() {
    Point { ..inside, x }
  } else {
    Point { ..inside, y }
  }
}

pub fn Rect.has(self, point: Point) -> Bool { @nearest(point) == point }

// The smallest rectangle that holds both.
pub fn Rect.union(self, other: Rect) -> Rect {
  (left, top) = (min(@left, other.left), min(@top, other.top))
  Rect {
    left,
    top,
    width: max(@right(), other.right()) - left,
    height: max(@bottom(), other.bottom()) - top,
  }
}

pub fn Rect.shared_area(self, other: Rect) -> Int {
  across = min(@right(), other.right()) - max(@left, other.left)
  down = min(@bottom(), other.bottom()) - max(@top, other.top)
  max(across, 0) * max(down, 0)
}

pub fn circle(center: Point, radius: Int) -> Oval {
  Oval { center, half_width: radius, half_height: radius }
}

pub fn Oval.left(self) -> Int { @center.x - @half_width }
pub fn Oval.top(self) -> Int { @center.y - @half_height }

pub fn Oval.bounds(self) -> Rect {
  Rect { left: @left(), top: @top(), width: 2 * @half_width, height: 2 * @half_height }
}

// 355 / 113 is π, to seven figures.
pub fn Oval.area(self) -> Int { @half_width * @half_height * 355 / 113 }

pub fn Oval.grown(self, margin: Int) -> Oval {
  Oval { ..self, half_width: @half_width + margin, half_height: @half_height + margin }
}

// How far out a point is, where the center is 0 and the outline is 1.
fn Oval.reach(self, point: Point) -> F64 {
  (F64(point.x - @center.x) / F64(@half_width)).hypot(F64(point.y - @center.y) / F64(@half_height))
}

pub fn Oval.has(self, point: Point) -> Bool { @reach(point) < 1.0 }

// Where a line from the center toward `target` meets the outline.
pub fn Oval.edge_toward(self, target: Point) -> Point {
  if target == @center { return @center.shifted(0, @half_height) }
  @center.toward(target, @center.distance_to(target) / @reach(target))
}

// A point on the outline, clockwise from the right.
pub fn Oval.edge_at(self, degrees: Int) -> Point {
  angle = F64(degrees).to_radians()
  @center.shifted(rounded(F64(@half_width) * angle.cos()), rounded(F64(@half_height) * angle.sin()))
}

// A point that's in both ovals, or none if they're apart.
pub fn Oval.meeting(self, other: Oval) -> Point? {
  if @bounds().shared_area(other.bounds()) == 0 { return none }

  // The samples are closer together on the smaller outline.
  (small, large) = if @area() <= other.area() { (self, other) } else { (other, self) }
  outline = List.filled_by(
    360 / degrees_between_samples,
    step => small.edge_at(step * degrees_between_samples),
  )
  deepest = try outline.min_by(point => rounded(large.reach(point) * 10_000.0))
  if large.has(deepest) { deepest } else { none }
}

// Positive on one side of the segment's line, and negative on the other.
fn Segment.side_of(self, point: Point) -> Int {
  (@to.x - @from.x) * (point.y - @from.y) - (@to.y - @from.y) * (point.x - @from.x)
}

fn Segment.parts_ends_of(self, other: Segment) -> Bool {
  (start, end) = (@side_of(other.from), @side_of(other.to))
  start < 0 < end or end < 0 < start
}

// Whether the lines through two segments meet strictly between the ends of each. By Cramer's rule,
// they meet `along_a / whole` of the way along the first.
pub spec fn do_cross(a: Segment, b: Segment) -> Bool {
  opaque
  (a_x, a_y) = (a.to.x - a.from.x, a.to.y - a.from.y)
  (b_x, b_y) = (b.to.x - b.from.x, b.to.y - b.from.y)
  (gap_x, gap_y) = (b.from.x - a.from.x, b.from.y - a.from.y)
  whole = a_x * b_y - a_y * b_x
  (along_a, along_b) = (gap_x * b_y - gap_y * b_x, gap_x * a_y - gap_y * a_x)
  (0 < along_a < whole and 0 < along_b < whole) or (whole < along_a < 0 and whole < along_b < 0)
}

// Where two segments cross. Those that only touch don't.
pub fn Segment.crossing(self, other: Segment) -> Point? {
  claim (result is not none) == do_cross(self, other)

  if not (@parts_ends_of(other) and other.parts_ends_of(self)) { return none }
  (start, end) = (F64(other.side_of(@from)), F64(other.side_of(@to)))
  @from.toward(@to, @from.distance_to(@to) * start / (start - end))
}
