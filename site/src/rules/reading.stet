// The order in which a reader will probably take a panel's balloons. She reads from left to right
// among those that are level, and drops down only when nothing is left above.
import ./geometry { Oval }

// One balloon is above another if the other starts below its middle. Otherwise they're level.
fn is_above(upper: Oval, lower: Oval) -> Bool { upper.center.y < lower.top() }

// The positions of the ovals, in the order that they're read. A tie goes to the earlier one.
pub fn order(ovals: [Oval]) -> List<Int> {
  require ovals.all(oval => oval.half_height >= 0)

  // The thread visits every balloon once.
  claim is_permutation(result, range_list(0, ovals.size))

  // It never climbs back to a balloon that's above one that it has passed.
  claim every later in 0..result.size {
    every earlier in 0..later { not is_above(ovals[result[later]], ovals[result[earlier]]) }
  }

  // Nor does it go back to one that starts further left and no lower, which no reader would.
  claim every later in 0..result.size {
    every earlier in 0..later {
      not is_up_and_left(ovals[result[later]], ovals[result[earlier]])
    }
  }

  var unread = List.filled_by(ovals.size, at => Int(at)), visited = List<Int>()
  while not unread.is_empty() {
    invariant is_permutation(visited + unread, range_list(0, ovals.size))

    visited.push(unread.remove(next_of(unread, ovals)))
  }

  visited
}

spec fn is_up_and_left(a: Oval, b: Oval) -> Bool {
  a.center.x - a.half_width < b.center.x - b.half_width
    and a.center.y - a.half_height <= b.center.y - b.half_height
}

// Where, in `unread`, to find the leftmost balloon that has no other above it.
fn next_of(unread: [Int], ovals: [Oval]) -> Int {
  claim 0 <= result < unread.size
  claim every other in unread {
    not is_above(ovals[other], ovals[unread[result]])
      and not is_up_and_left(ovals[other], ovals[unread[result]])
  }

  highest = unread.min_by(at => ovals[at].center.y) else panic("nothing is unread")
  level = unread.filter(at => not is_above(ovals[highest], ovals[at]))
  leftmost = level.min_by(at => ovals[at].left()) else panic("the highest is level with itself")
  unread.find(leftmost) else panic("it was taken from this list")
}
