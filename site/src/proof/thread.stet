// The path of a reader's eye over a page.
import ../rules/flags
import ../rules/geometry { Point }
import ../rules/layouts
import ../rules/lettering { Scene }
import ./outlines { pair }

// `path` comes from the stop before, and `is_backward` says that it goes back in the script.
pub data Stop {
  key number: Int,
  speech: Int,
  pin: Point,
  path: Text,
  is_backward: Bool,
  is_misplaced: Bool,
}

pub fn stops(scenes: [Scene]) -> List<Stop> {
  var found = List<Stop>(), tier_top = 0
  for scene in scenes {
    order = flags.reading_order(scene)
    for step, at in order {
      pin = scene.balloons[at].oval.grown(9).edge_at(222)
      path = match found.last() {
        none => ""
        some(previous) if scene.frame.top == tier_top => arch(previous.pin, pin)
        some(previous) => return_sweep(previous.pin, pin, scene.frame.top - layouts.gutter / 2)
      }

      tier_top = scene.frame.top
      found.push(Stop {
        number: found.size + 1,
        speech: scene.balloons[at].speech,
        pin,
        path,
        is_backward: step > 0 and at < order[step - 1],
        is_misplaced: step != at,
      })
    }
  }

  found
}

// The thread arches over a hop to the right, and sags on the way back, to clear the balloons.
fn arch(from: Point, to: Point) -> Text {
  bow = ((to.x - from.x) / 3).clamp(-60, 90)
  "M{pair(from)}Q{(from.x + to.x) / 2} {(from.y + to.y) / 2 - bow} {pair(to)}"
}

// To reach a new tier, it runs along the gutter above, where it's out of the way.
fn return_sweep(from: Point, to: Point, gutter_y: Int) -> Text {
  turn = ((to.x - from.x) / 2).clamp(-90, 90)
  "M{pair(from)}Q{from.x} {gutter_y} {from.x + turn} {gutter_y}H{to.x - turn}Q{to.x} {gutter_y} {pair(to)}"
}
