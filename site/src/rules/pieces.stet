// Cuts a list into pieces. Both balloons and lines are made this way, from positions alone, so the
// words themselves are never copied or edited.

// Each cut is the position at which a new piece starts. One that's out of order or out of range
// gives an empty piece.
pub fn cut<T: Copy>(items: [T], cuts: [Int]) -> List<List<T>> {
  claim identical(result.flat_map(piece => piece), items)
  claim result.size == cuts.size + 1

  var pieces = List<List<T>>(), start = 0
  for position in cuts {
    end = position.clamp(start, items.size)
    pieces.push(items[start..end])
    start = end
  }

  pieces.push(items[start..])
  pieces
}

expect cut([1, 2, 3, 4], [1, 3]) == [[1], [2, 3], [4]]
expect cut([1, 2, 3], [2, 1, 9]) == [[1, 2], [], [3], []]
