// Finds a first place for a new balloon, without moving any other.
import ./comics { Panel }
import ./geometry { Oval, Point, Rect, rounded }
import ./layouts { Spot }
import ./lettering { Scene }
import ./reading

const grid_steps = 24
const border_air = 16
const balloon_air = 10
const face_air = 30

// What each fault costs, as against one unit of distance from the ideal place.
const collision_cost = 20_000
const misreading_cost = 5_000

pub fn find_room(panel: Panel, frame: Rect, speech: Int, part: Int) -> Spot? {
  scene = lettering.letter_panel(panel, frame)
  index = try scene.balloons.find_where(it => it.speech == speech and it.part == part)
  oval = scene.balloons[index].oval
  ideal = ideal_place(scene, index)
  best = try centers(oval, frame).min_by(center => {
    faults(scene, index, Oval { ..oval, center })
      + (center.x - ideal.x).abs()
      + 2 * (center.y - ideal.y).abs()
  })

  layouts.spot_at(best, frame)
}

// A grid of the places where an oval is inside a frame, or is centered if it's too big for that.
fn centers(oval: Oval, frame: Rect) -> List<Point> {
  play_across = max(frame.width - 2 * (oval.half_width + border_air), 0)
  play_down = max(frame.height - 2 * (oval.half_height + border_air), 0)
  first = frame.center().shifted(-play_across / 2, -play_down / 2)
  var points = List<Point>()
  for row in 0..=grid_steps {
    for column in 0..=grid_steps {
      points.push(first.shifted(play_across * column / grid_steps, play_down * row / grid_steps))
    }
  }

  points
}

// That's by the balloon that it's linked to, or else at the top of the panel, over its speaker.
fn ideal_place(scene: Scene, index: Int) -> Point {
  balloon = scene.balloons[index]
  if index > 0 and scene.balloons[index - 1].speech == balloon.speech {
    return scene.balloons[index - 1].oval.center
  }

  x = scene.heads.first_where(head => head.name == balloon.speaker)?.oval.center.x
  Point { x: x else likely_x(scene, balloon.speaker), y: scene.frame.top }
}

// Until faces are marked, whoever speaks first is taken to be on the left, and the rest on the
// right.
fn likely_x(scene: Scene, speaker: Str) -> Int {
  if speaker == scene.balloons[0].speaker { scene.frame.left } else { scene.frame.right() }
}

fn faults(scene: Scene, index: Int, oval: Oval) -> Int {
  var cost = scene.heads.sum(head => collision(oval, head.oval.grown(face_air)))
  for at, other in scene.balloons {
    if at == index { continue }
    is_linked = other.speech == scene.balloons[index].speech
    cost += collision(oval, other.oval.grown(if is_linked { 0 } else { balloon_air }))
    scripted = if at < index { [other.oval, oval] } else { [oval, other.oval] }
    if reading.order(scripted)[0] != 0 { cost += misreading_cost }
  }

  cost
}

// This is quicker than `Oval.meeting`, and grows with the overlap, so a full panel gets the least.
fn collision(a: Oval, b: Oval) -> Int {
  across = F64(a.center.x - b.center.x) / F64(a.half_width + b.half_width)
  down = F64(a.center.y - b.center.y) / F64(a.half_height + b.half_height)
  depth = 1.05 - across.hypot(down)
  if depth > 0.0 { rounded(F64(collision_cost) * (1.0 + depth)) } else { 0 }
}
