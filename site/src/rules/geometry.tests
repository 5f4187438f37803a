const wide = Oval { center: at(0, 0), half_width: 200, half_height: 100 }

fn at(x: Int, y: Int) -> Point { Point { x, y } }

test "an oval's area and outline" {
  expect wide.area() == 62_831
  expect wide.edge_toward(at(900, 0)) == at(200, 0)
  expect wide.edge_toward(at(12, 8)) == at(120, 80)
  expect wide.edge_toward(at(0, 0)) == at(0, 100)
}

test "ovals meet by their outlines, and not by their boxes" {
  expect wide.meeting(circle(at(195, 95), 40)) is none
  expect wide.meeting(circle(at(243, 0), 40)) is none
  expect wide.meeting(circle(at(237, 0), 40)) == at(197, 0)
}

test "an oval meets one that it swallows" {
  expect wide.meeting(circle(at(50, 0), 10)) is not none
  expect circle(at(50, 0), 10).meeting(wide) is not none
  expect wide.meeting(wide) is not none
}

test "segments cross, touch or miss" {
  falling = Segment { from: at(0, 0), to: at(100, 100) }
  expect falling.crossing(Segment { from: at(0, 60), to: at(60, 0) }) == at(30, 30)
  expect falling.crossing(Segment { from: at(200, 0), to: at(100, 100) }) is none
  expect falling.crossing(Segment { from: at(0, 60), to: at(20, 40) }) is none
  expect falling.crossing(falling) is none
}

test "boxes share the area where they overlap" {
  box = Rect { left: 10, top: 20, width: 100, height: 50 }
  expect box.shared_area(Rect { left: 90, top: 0, width: 70, height: 30 }) == 200
  expect box.shared_area(Rect { left: 200, top: 200, width: 70, height: 30 }) == 0
  expect box.holds(box) and not box.holds(box.grown(1))
}
