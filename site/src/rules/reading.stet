// The order in which a reader will probably take a panel's balloons. She reads from left to right
// among those that are level, and drops down only when nothing is left above.
import ./geometry { Oval }

// One balloon is above another if the other starts below its middle. Otherwise they're level.
fn is_above(upper: Oval, lower: Oval) -> Bool {
  claim result == (upper.center.y < lower.center.y - lower.half_height)

  upper.center.y < lower.top()
}

// The positions of the ovals, in the order that they're read. A tie goes to the earlier one.
pub fn order(ovals: [Oval]) -> List<Int> {
  require ovals.all(oval => oval.half_height >= 0)

  // The thread visits every balloon once.
  claim is_permutation(result, range_list(0, ovals.size))

  // It never climbs back to a balloon that's above one that it has passed.
  claim every later in 0..result.size {
    every earlier in 0..later { not is_above(ovals[result[later]], ovals[result[earlier]]) }
  }

  // Nor does it go back to one that starts further left and no lower, which no reader would.
  claim every later in 0..result.size {
    every earlier in 0..later {
      not is_up_and_left(ovals[result[later]], ovals[result[earlier]])
    }
  }

  // Level balloons are read from the left, whichever starts lower.
  claim every step, next in result { skips_none(next, result[..step], ovals) }

  var unread = List.filled_by(ovals.size, at => Int(at)), visited = List<Int>()
  while not unread.is_empty() {
    invariant is_permutation(visited + unread, range_list(0, ovals.size))
    invariant is_rising(unread)
    invariant every at in unread { 0 <= at < ovals.size }
    invariant every at in 0..ovals.size { unread.has(at) != visited.has(at) }
    invariant every step, next in visited { skips_none(next, visited[..step], ovals) }

    visited.push(unread.remove(next_of(unread, ovals)))
  }

  visited
}

spec fn is_up_and_left(a: Oval, b: Oval) -> Bool {
  a.center.x - a.half_width < b.center.x - b.half_width
    and a.center.y - a.half_height <= b.center.y - b.half_height
}

// A balloon that leads the next one has been read already, or is waiting for one above it.
spec fn skips_none(next: Int, done: [Int], ovals: [Oval]) -> Bool {
  every other in 0..ovals.size {
    if leads(other, next, ovals) and not done.has(other) {
      any upper in 0..ovals.size { not done.has(upper) and is_above(ovals[upper], ovals[other]) }
    }
  }
}

// Whether one balloon starts further left than another, or as far left and earlier in the script.
spec fn leads(a: Int, b: Int, ovals: [Oval]) -> Bool {
  0 <= a < ovals.size
    and 0 <= b < ovals.size
    and (left_of(ovals[a]) < left_of(ovals[b])
      or (left_of(ovals[a]) == left_of(ovals[b]) and a < b))
}

spec fn left_of(oval: Oval) -> Int { oval.center.x - oval.half_width }

// Of two balloons that are side by side, the left one is read first, even if it's the lower.
pub proof fn level_pair_is_read_from_the_left(left: Oval, right: Oval) {
  require left.half_height >= 0 and right.half_height >= 0
  require left_of(left) < left_of(right)
  require left.center.y - left.half_height <= right.center.y
  require right.center.y - right.half_height <= left.center.y
  claim if order([left, right]) returns thread { thread[0] == 0 }
  claim if order([right, left]) returns thread { thread[0] == 1 }
}

// Where, in `unread`, to find the leftmost balloon that has no other above it.
fn next_of(unread: [Int], ovals: [Oval]) -> Int {
  proved require is_rising(unread)
  claim 0 <= result < unread.size
  claim every other in unread {
    not is_above(ovals[other], ovals[unread[result]])
      and not is_up_and_left(ovals[other], ovals[unread[result]])
  }

  claim every other in unread {
    if leads(other, unread[result], ovals) {
      any upper in unread { is_above(ovals[upper], ovals[other]) }
    }
  }

  highest = unread.min_by(at => ovals[at].center.y) else panic("nothing is unread")
  level = unread.filter(at => not is_above(ovals[highest], ovals[at]))
  leftmost = level.min_by(at => ovals[at].left()) else panic("the highest is level with itself")
  unread.find(leftmost) else panic("it was taken from this list")
}

spec fn is_rising(positions: [Int]) -> Bool {
  every later in 0..positions.size {
    every earlier in 0..later { positions[earlier] < positions[later] }
  }
}
