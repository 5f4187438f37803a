test "every number of panels has a layout" {
  count = each(1..=most_panels)
  expect not suiting(count).is_empty()
  expect suiting(count).all(layout => layout.frames().size == count)
}

test "frames are on the page, apart, and in reading order" {
  for layout in Layout.all {
    frames = layout.frames()
    for at, frame in frames {
      expect paper.grown(-margin).holds(frame)
      for later in frames[at + 1..] {
        expect later.top > frame.bottom() or (later.top == frame.top and later.left > frame.right())
      }
    }
  }
}

test "the quarters, worked out by hand" {
  expect Layout.quarters.frames()[3] == Rect { left: 652, top: 832, width: 588, height: 768 }
}

test "a spot is drawn at the very point that made it, or at the frame's edge" (x: i16, y: i16) {
  point = Point { x: Int(x) % 2000, y: Int(y) % 2000 }
  for frame in Layout.all.flat_map(layout => layout.frames()) {
    expect spot_at(point, frame).point_in(frame) == frame.nearest(point)
  }
}
