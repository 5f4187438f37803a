import ./staging { face_at, scene_of, speech_at, spot }

test "a tail points at its speaker, and stops short of the face" {
  scene = scene_of([speech_at(1, "Odo", "No.", 500, 100)], faces: [
    face_at(2, "Wren", 100, 100), face_at(3, "odo", 500, 700),
  ])

  root = 100 + scene.balloons[0].oval.half_height
  expect scene.tails[0].line.from == Point { x: 500, y: root }
  expect scene.tails[0].line.to.x == 500 and 500 < scene.tails[0].line.to.y < 630
}

test "a placed tail stays where it was put, and leaves the nearest balloon" {
  var speech = speech_at(1, "Odo", "No. Never.", 200, 100)
  speech.split(0, 1)
  speech.balloons[1].spot = spot(800, 100)
  x = each(200, 800)
  speech.tail = spot(x, 400)
  scene = scene_of([speech], faces: [face_at(2, "Odo", 500, 900)])
  expect scene.tails.map(tail => (tail.line.from.x, tail.line.to)) == [(x, Point { x, y: 400 })]
  expect scene.links().size == 1
}

test "a tail that's under its balloon still shows" {
  speech = Speech { ..speech_at(1, "Odo", "No.", 500, 500), tail: spot(500, 500) }
  tail = scene_of([speech]).tails[0]
  expect not tail.oval.has(tail.line.to)
}

test "narration has no tail, and an empty speech has no balloon" {
  narration = Speech { ..speech_at(1, "", "Later.", 500, 100), voice: :narration }
  scene = scene_of([narration, speech_at(2, "Odo", " ", 500, 500)])
  expect scene.balloons.size == 1 and scene.tails.is_empty() and scene.links().is_empty()
}
