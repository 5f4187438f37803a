import ./comics
import ./speeches { Speech, Voice }
import ./staging { face_at, scene_of, speech_at, spot }

fn said(scene: Scene) -> List<Text> {
  find(scene, 3).map(flag => "{flag.problem.title}: {flag.detail}")
}

test "a well-staged panel has no flags, and nor has a silent one" {
  speeches = [speech_at(1, "Odo", "Who?", 200, 100), speech_at(2, "Wren", "Me.", 800, 100)]
  expect said(scene_of(speeches, faces: [
    face_at(3, "Odo", 200, 700), face_at(4, "Wren", 800, 700),
  ])).is_empty()
  expect said(scene_of([])).is_empty()
}

test "an answer is flagged if it's left of its question, or above it" {
  (x, y) = each((200, 300), (900, 100))
  scene = scene_of([speech_at(1, "Odo", "Who?", 600, 300), speech_at(2, "Wren", "Me.", x, y)])
  expect said(scene) == ["Answer before question: ODO hasn’t asked yet"]
}

test "other swaps are only out of order" {
  scene = scene_of([speech_at(1, "Odo", "Go.", 600, 300), speech_at(2, "Wren", "Why?", 200, 300)])
  expect said(scene) == ["Read out of order: WREN is read before ODO"]
  alone = scene_of([speech_at(1, "Odo", "Who?", 600, 300), speech_at(2, "odo", "Oh.", 200, 300)])
  expect said(alone) == ["Read out of order: ODO’s balloons are swapped"]
}

test "there's a flag for the order just when it isn't the script's" (places: List<(u8, u8, Bool)>) {
  var speeches = List<Speech>()
  for id, (x, y, asks) in places {
    speeches.push(
      speech_at(id, "{id % 3}", if asks { "Eh?" } else { "Oh." }, 4 * Int(x), 4 * Int(y))
    )
  }

  scene = scene_of(speeches)
  expect misreadings(scene).is_empty() == (reading_order(scene) == reading_order(scene).sorted())
}

test "tails cross when the speakers stand the wrong way round" {
  speeches = [speech_at(1, "Odo", "Oh.", 200, 100), speech_at(2, "Wren", "Oh.", 800, 100)]
  scene = scene_of(speeches, faces: [face_at(3, "Odo", 800, 700), face_at(4, "Wren", 200, 700)])
  expect said(scene) == ["Crossed tails: ODO’s and WREN’s"]
  expect find(scene, 3)[0].at is some(at) and at.distance_to(Point { x: 500, y: 400 }) < 3.0
}

test "a covered face is named" {
  faces = [face_at(3, "Odo", 200, 700), face_at(4, "Wren", 500, 380)]
  expect said(scene_of([speech_at(1, "Odo", "Oh.", 500, 300)], faces: faces))
    == ["Covered face: A balloon hides WREN"]
}

test "overflow is flagged on every side, and says if the balloon can't fit" {
  (x, y) = each((10, 500), (990, 500), (500, 10), (500, 990))
  expect said(scene_of([speech_at(1, "Odo", "Oh.", x, y)])) == ["Overflow: Over the border"]
  expect said(scene_of([speech_at(1, "Odo", "A".repeat(60), x, y)])) == ["Overflow: Too big to fit"]
}

test "linked balloons may touch, but two speeches may not" {
  var linked = speech_at(1, "Odo", "Oh. Oh.", 300, 300)
  linked.split(0, 1)
  expect said(scene_of([linked])) == ["Balloons overlap: Two of ODO’s"]
  x = 300 + 2 * scene_of([linked]).balloons[0].oval.half_width - 10
  linked.balloons[1].spot = spot(x, 300)
  expect said(scene_of([linked])).is_empty()
  two = [speech_at(1, "Odo", "Oh.", 300, 300), speech_at(2, "Wren", "Oh.", x, 300)]
  expect said(scene_of(two)) == ["Balloons overlap: ODO’s and WREN’s"]
}

test "a panel is crowded once its balloons fill over 35%" {
  var scene = scene_of([speech_at(1, "Odo", "Oh.", 500, 500)])

  // These circles have areas of 350,464 and 361,035, in a panel of 1,000,000.
  scene.balloons[0].oval = geometry.circle(scene.frame.center(), 334)
  expect crowding.percent(scene) == 35 and said(scene).is_empty()
  scene.balloons[0].oval = geometry.circle(scene.frame.center(), 339)
  expect said(scene) == ["Crowded panel: Balloons fill 36% of panel 3"]
}

// How far a point is from the nearest part of an oval, found by walking all round its outline.
fn distance_from(oval: geometry.Oval, point: Point) -> F64 {
  (x, y) = (F64(point.x - oval.center.x), F64(point.y - oval.center.y))
  (across, down) = (F64(oval.half_width), F64(oval.half_height))
  if (x / across).hypot(y / down) <= 1.0 { return 0.0 }
  var least = x.hypot(y)
  for step in 0..720 {
    angle = (F64(step) / 2.0).to_radians()
    least = min(least, (x - across * angle.cos()).hypot(y - down * angle.sin()))
  }

  least
}

type Degrees = Int where 0 <= it < 360

test "a face is flagged as it slides under a balloon" (radius: comics.Radius, from: Degrees) {
  text = each("I", "When did a ship last come by?", "A".repeat(24), "la ".repeat(90))
  var scene = scene_of([speech_at(1, "Odo", text, 500, 500)], faces: [face_at(2, "Wren", 0, 0)])
  oval = scene.balloons[0].oval
  for step in 0..100 {
    center = geometry.circle(oval.center, 6 * step).edge_at(from)
    scene.heads[0].oval = geometry.circle(center, radius)
    depth = F64(radius) - distance_from(oval, center)

    // Outlines are sampled, so a sliver may be missed. This one is as thin as the ink round a
    // balloon.
    if depth > 5.5 { expect covered_faces(scene).size == 1 }
    if depth < -1.0 { expect covered_faces(scene).is_empty() }
  }
}

test "every balloon of an answer is flagged, however much the asker says after the question" {
  var reply = speech_at(3, "Wren", "Me. Wren.", 200, 100)
  reply.split(0, 1)
  reply.balloons[1].spot = spot(800, 100)
  scene = scene_of([
    speech_at(1, "Odo", "Who?", 200, 500),
    speech_at(2, "Odo", "Speak.", 800, 500),
    reply,
  ])
  expect find(scene, 3).map(flag => (flag.problem, flag.balloon))
    == [(:early_answer, 2), (:early_answer, 3)]
}

test "a caption between a question and its reply isn't taken for the answer" {
  caption = Speech { ..speech_at(2, "Caption", "A pause.", 500, 800), voice: :narration }
  scene = scene_of([
    speech_at(1, "Odo", "Who?", 600, 300),
    caption,
    speech_at(3, "Wren", "Me.", 200, 300),
  ])
  expect said(scene) == ["Answer before question: ODO hasn’t asked yet"]
}

test "what nobody hears makes no difference to which replies are early" (
  lines: [(Voice, Bool, u8, u8); 5],
) {
  var all = List<Speech>(), heard = List<Speech>()
  for id, (voice, asks, speaker, x) in lines {
    is_heard = voice is :spoken | :whisper
    text = if asks and is_heard { "Eh?" } else { "Oh." }
    speech = Speech { ..speech_at(id, "{speaker % 3}", text, 4 * Int(x), 500), voice }
    all.push(speech)
    if is_heard { heard.push(speech) }
  }

  expect early_replies(all) == early_replies(heard)
}

fn early_replies(lines: [Speech]) -> List<Int> {
  found = find(scene_of(lines), 1).filter(flag => flag.problem == :early_answer)
  found.map(flag => lines[flag.balloon].id).sorted()
}

test "a caption or a thought that asks may be answered in any voice" (voice: Voice) {
  asker = Speech { ..speech_at(1, "Odo", "Who?", 600, 300), voice: each(Voice.narration, :thought) }
  expect early_replies([asker, Speech { ..speech_at(2, "Wren", "Me.", 200, 300), voice }]) == [2]
}
