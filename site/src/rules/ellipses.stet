// Fits an oval that's centered on the origin round a point. It works in whole numbers, so that
// rounding is proved not to leave the point outside, whatever their size.

// Whether (x / half_width)² + (y / half_height)² <= 1.
pub spec fn is_within(x: Int, y: Int, half_width: Int, half_height: Int) -> Bool {
  opaque
  x * x * (half_height * half_height) + y * y * (half_width * half_width)
    <= half_width * half_width * (half_height * half_height)
}

// The half width, to the nearest unit, of the oval that passes through (x, y).
pub fn half_width_through(x: Int, y: Int, half_height: Int) -> Int {
  require x > 0 and 0 <= y < half_height
  claim result > 0 and is_within(x - 1, y, result, half_height)

  stretched = i128(2 * x) * half_height
  room = half_height * half_height - y * y
  width = Int(stretched * stretched / room).isqrt()
  proof exceeds_root(stretched * stretched, room, width + 1, 2 * ((width + 1) / 2) + 1)
  proof survives_rounding(x, y, (width + 1) / 2, half_height)
  (width + 1) / 2
}

// A point stays inside if it moves toward the middle, or if the oval grows.
pub proof fn stays_within(x: Int, y: Int, a: Int, b: Int, nearer: Int, wider: Int, taller: Int) {
  require 0 <= nearer <= x and 0 < a <= wider and 0 < b <= taller and is_within(x, y, a, b)
  claim is_within(nearer, y, wider, taller)

  squares_rise(b, taller)
  widens(x * x, y * y, a * a, b * b, nearer * nearer, wider * wider)
}

// The same for the width alone. Each number here stands for its square.
proof fn widens(x: Int, y: Int, a: Int, b: Int, nearer: Int, wider: Int) {
  require 0 <= nearer <= x and 0 < a <= wider and b > 0 and x * b + y * a <= a * b
  claim nearer * b + y * wider <= wider * b
}

// If (x, y) is inside an oval that's half a unit wider than a, then (x - 1, y) is inside this one.
proof fn survives_rounding(x: Int, y: Int, a: Int, b: Int) {
  require x > 0 and 0 <= y < b and a >= 0
  require 2 * x * b * (2 * x * b) < (2 * a + 1) * (2 * a + 1) * (b * b - y * y)
  claim a > 0 and is_within(x - 1, y, a, b)

  odd = 2 * a + 1
  room = b * b - y * y

  // The point is no further out than the oval's side, so it moves in by more than the outline does.
  prove x <= a
  products_rise(2 * x * b * (2 * x * b), odd * odd * room, a * a)
}

// A quotient that rounds down to less than a square was less than it before rounding.
proof fn exceeds_root(whole: Int, divisor: Int, root: Int, larger: Int) {
  require whole >= 0 and divisor > 0 and 0 <= root <= larger and whole / divisor < root * root
  claim whole < larger * larger * divisor
}

proof fn squares_rise(low: Int, high: Int) {
  require 0 <= low <= high
  claim low * low <= high * high
}

proof fn products_rise(low: Int, high: Int, factor: Int) {
  require low <= high and factor >= 0
  claim low * factor <= high * factor
}
