import ./geometry { Point }

fn oval(x: Int, y: Int) -> Oval {
  Oval { center: Point { x, y }, half_width: 100, half_height: 60 }
}

test "level balloons are read from the left, even if that one is a little lower" {
  expect order([oval(500, 100), oval(200, 160)]) == [1, 0]
}

test "a balloon that starts below another's middle waits for it" {
  expect order([oval(500, 100), oval(200, 161)]) == [0, 1]
}

test "rows are read in a Z" {
  expect order([oval(500, 400), oval(200, 400), oval(500, 100), oval(200, 100)]) == [3, 2, 1, 0]
}

test "balloons in one place keep the script's order, and a silent panel has none" {
  expect order([oval(1, 1), oval(1, 1), oval(1, 1)]) == [0, 1, 2]
  expect order([]).is_empty()
}
