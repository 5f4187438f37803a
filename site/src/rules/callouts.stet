// Finds a clear place for each flag's label, near what it points at. A crowded panel has no room
// for its labels, so they may stand in the panels round it.
import unicode
import ./flags { Flag }
import ./geometry { Point, Rect, Segment, rounded }
import ./layouts
import ./lettering { Scene }

// A label is two lines in the device's font, so its width is an estimate.
const title_letter_width = 15
const detail_letter_width = 12
const capital_extra_width = 5
const label_height = 62

// This many capitals fit across the paper.
const longest_detail = 64

// For each kind of flag in a panel. More would bury it, and each takes a search.
const most_labels = 6

const search_step = 24
const search_margin = 144
const best_leader = 44

// These costs are in square units of something hidden.
const straying_cost = 300
const crossing_cost = 250

pub data Callout { flag: Flag, label: Rect, leader: Segment }

pub fn place(scenes: [Scene]) -> List<Callout> {
  var taken = scenes.flat_map(obstacles), placed = List<Callout>()
  for at, scene in scenes {
    first = placed.size
    for flag in flags.find(scene, at + 1) {
      if placed[first..].count(it => it.flag.problem == flag.problem) == most_labels { continue }
      detail = unicode.truncate(flag.detail, longest_detail)
      callout = best_callout(Flag { ..flag, detail }, scene, taken)
      taken.push(callout.label.grown(8))
      taken.append(boxes_along(callout.leader))
      placed.push(callout)
    }
  }

  placed
}

fn obstacles(scene: Scene) -> List<Rect> {
  // A name is written under each head.
  figures =
    scene.heads.map(head => Rect { ..head.oval.bounds(), height: 2 * head.oval.half_height + 50 })
  balloons = scene.balloons.map(balloon => balloon.oval.bounds())
  figures + balloons + scene.tails.flat_map(tail => boxes_along(tail.line))
}

fn boxes_along(line: Segment) -> List<Rect> {
  List.filled_by(rounded(line.from.distance_to(line.to)) / 16 + 1, step => {
    point = line.from.toward(line.to, F64(step * 16))
    Rect { left: point.x - 8, top: point.y - 8, width: 16, height: 16 }
  })
}

fn best_callout(flag: Flag, scene: Scene, taken: [Rect]) -> Callout {
  width = max(
    flag.problem.title.char_count() * title_letter_width,
    unicode.display_width(flag.detail) * detail_letter_width
      + flag.detail.chars.list().count(unicode.is_upper) * capital_extra_width,
  )
  room = room_for(width, scene.frame)
  nearby = taken.filter(other => other.shared_area(room) > 0)
  var best: Rect? = none, least = Int.max_value()
  for top in room.top..=room.bottom() - label_height by search_step {
    for left in room.left..=room.right() - width by search_step {
      label = Rect { left, top, width, height: label_height }
      if layouts.paper.holds(label)
          and cost_under(least, flag, label, scene, nearby) is some(cost) {
        (best, least) = (label, cost)
      }
    }
  }

  chosen = best else panic("the room is wide enough for any label")
  Callout { flag, label: chosen, leader: leader_of(flag, chosen, scene.frame) }
}

// A label that's wider than its panel may stick out on either side by as much as it has to.
fn room_for(width: Int, frame: Rect) -> Rect {
  overhang = max(width - frame.width, 0)
  stretched = Rect { ..frame, left: frame.left - overhang, width: frame.width + 2 * overhang }
  frame.grown(search_margin - search_step / 2).union(stretched)
}

// The cost of a label, or none as soon as that reaches `limit`, since this runs all through a drag.
fn cost_under(limit: Int, flag: Flag, label: Rect, scene: Scene, taken: [Rect]) -> Int? {
  leader = leader_of(flag, label, scene.frame)
  var cost = (rounded(leader.from.distance_to(leader.to)) - best_leader).abs() / 2
  if not scene.frame.holds(label) {
    cost += if scene.frame.grown(layouts.gutter).shared_area(label) > 0 {
      3 * straying_cost
    } else {
      straying_cost
    }
  }

  for other in taken {
    cost += other.shared_area(label)
    if cost >= limit { return none }
  }

  cost += crossing_cost * boxes_along(leader).count(box => is_on_words(box.center(), scene))
  if cost < limit { cost } else { none }
}

fn is_on_words(point: Point, scene: Scene) -> Bool {
  scene.balloons.any(balloon => balloon.oval.grown(-6).has(point))
}

// A flag that's about the whole panel points at the nearest part of its border.
fn leader_of(flag: Flag, label: Rect, frame: Rect) -> Segment {
  to = flag.at else frame.nearest_on_border(label.center())
  Segment { from: label.nearest(to), to }
}
