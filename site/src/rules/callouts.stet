// Finds a clear place for each flag's label, near what it points at.
import ./flags { Flag }
import ./geometry { Point, Rect, rounded }
import ./lettering { Scene }

// A label is two lines in the device's font, so its width is an estimate.
const title_letter_width = 14
const detail_letter_width = 13
const label_height = 62

const search_step = 24
const best_leader = 44.0

pub data Callout { flag: Flag, label: Rect }

pub fn place(scene: Scene) -> List<Callout> {
  var taken = obstacles(scene), placed = List<Callout>()
  for flag in flags.find(scene) {
    label = positions(flag, scene.frame).min_by(label => cost(label, flag.at, taken))
      else panic("there's always one position")
    taken.push(label.grown(8))
    placed.push(Callout { flag, label })
  }

  placed
}

fn obstacles(scene: Scene) -> List<Rect> {
  var boxes = scene.balloons.map(balloon => balloon.oval.bounds())
  for head in scene.heads {
    // The name is written under the head.
    bounds = head.oval.bounds()
    boxes.push(Rect { ..bounds, height: bounds.height + 50 })
  }

  for tail in scene.tails {
    for distance in 0..=rounded(tail.line.from.distance_to(tail.line.to)) by 20 {
      point = tail.line.from.toward(tail.line.to, F64(distance))
      boxes.push(Rect { left: point.x - 12, top: point.y - 12, width: 24, height: 24 })
    }
  }

  boxes
}

fn positions(flag: Flag, frame: Rect) -> List<Rect> {
  width = max(
    flag.problem.title.char_count() * title_letter_width,
    flag.detail.char_count() * detail_letter_width,
  )
  room = frame.grown(-12)
  var found = List<Rect>()
  for top in room.top..=max(room.bottom() - label_height, room.top) by search_step {
    for left in room.left..=max(room.right() - width, room.left) by search_step {
      found.push(Rect { left, top, width, height: label_height })
    }
  }

  found
}

fn cost(label: Rect, target: Point, taken: [Rect]) -> Int {
  leader = label.nearest(target).distance_to(target)
  taken.sum(other => other.shared_area(label)) + rounded((leader - best_leader).abs() / 2.0)
}
