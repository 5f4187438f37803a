// Finds what would trip a reader up in a scene.
import ./crowding
import ./geometry { Point }
import ./lettering { Lettered, Scene }
import ./reading

// Linked balloons may merge by this much, which is less than the air round their words.
const merge_allowance = 8

pub table Problem | title: Str {
  early_answer    | "Answer before question"
  out_of_order    | "Read out of order"
  crossed_tails   | "Crossed tails"
  covered_face    | "Covered face"
  overflow        | "Overflow"
  overlap         | "Balloons overlap"
  crowded         | "Crowded panel"
}

// `at` is where it is, unless it's about the whole panel. `balloon` is the position in the scene of
// the one to look at.
pub data Flag { problem: Problem, detail: Text, at: Point?, balloon: Int }

pub fn find(scene: Scene, panel_number: Int) -> List<Flag> {
  // A balloon that leaves its panel is never passed over.
  claim every at, balloon in scene.balloons {
    if spills(balloon, scene) {
      result.any(flag => flag.problem == :overflow and flag.balloon == at)
    }
  }

  misreadings(scene)
    + crossed_tails(scene)
    + covered_faces(scene)
    + overflows(scene)
    + overlaps(scene)
    + crowd(scene, panel_number)
}

pub fn reading_order(scene: Scene) -> List<Int> {
  reading.order(scene.balloons.map(balloon => balloon.oval))
}

fn misreadings(scene: Scene) -> List<Flag> {
  order = reading_order(scene)
  var found = List<Flag>()
  for step, at in order {
    (balloon, unread) = (scene.balloons[at], order[step + 1..])
    rim = balloon.oval.grown(10).edge_at(50)
    if unread.first_where(other => answers(scene.balloons, at, other)) is some(question) {
      detail = "{scene.balloons[question].speaker} hasn’t asked yet"
      found.push(Flag { problem: :early_answer, detail, at: rim, balloon: at })
    } else if unread.has(at - 1) {
      skipped = scene.balloons[at - 1].speaker
      detail = if skipped == balloon.speaker {
        "{skipped}’s balloons are swapped"
      } else {
        "{balloon.speaker} is read before {skipped}"
      }

      found.push(Flag { problem: :out_of_order, detail, at: rim, balloon: at })
    }
  }

  found
}

// The answer to a question is the next speech by someone else.
fn answers(balloons: [Lettered], reply: Int, question: Int) -> Bool {
  asker = balloons[question]
  answer =
    balloons[question..].first_where(later => later.speaker != asker.speaker) else return false
  answer.speech == balloons[reply].speech and asker.words().any(word => word.asks())
}

fn crossed_tails(scene: Scene) -> List<Flag> {
  var found = List<Flag>()
  for index, tail in scene.tails {
    for earlier in scene.tails[..index] {
      at = earlier.line.crossing(tail.line) else continue
      balloon =
        scene.balloons.find_where(it => it.speech == tail.speech) else panic("a tail has a balloon")
      found.push(Flag {
        problem: :crossed_tails,
        detail: "{earlier.speaker}’s and {tail.speaker}’s",
        at,
        balloon,
      })
    }
  }

  found
}

fn covered_faces(scene: Scene) -> List<Flag> {
  var found = List<Flag>()
  for head in scene.heads {
    for index, balloon in scene.balloons {
      at = head.oval.meeting(balloon.oval) else continue
      detail = "A balloon hides {head.name}"
      found.push(Flag {
        problem: :covered_face,
        detail,
        at: balloon.oval.edge_toward(at),
        balloon: index,
      })

      break
    }
  }

  found
}

spec fn spills(balloon: Lettered, scene: Scene) -> Bool {
  (oval, frame) = (balloon.oval, scene.frame)
  oval.center.x - oval.half_width < frame.left
    or oval.center.x + oval.half_width > frame.left + frame.width
    or oval.center.y - oval.half_height < frame.top
    or oval.center.y + oval.half_height > frame.top + frame.height
}

fn overflows(scene: Scene) -> List<Flag> {
  claim every at, balloon in scene.balloons {
    spills(balloon, scene) == result.any(flag => flag.problem == :overflow and flag.balloon == at)
  }

  var found = List<Flag>()
  for index, balloon in scene.balloons {
    if scene.frame.holds(balloon.oval.bounds()) { continue }
    (detail, at) = describe_overflow(balloon, scene)
    found.push(Flag { problem: :overflow, detail, at, balloon: index })
  }

  found
}

fn describe_overflow(balloon: Lettered, scene: Scene) -> (Text, Point) {
  (bounds, frame) = (balloon.oval.bounds(), scene.frame)
  outline = List.filled_by(36, step => balloon.oval.edge_at(10 * step))
  outside = outline
    .filter(point => not frame.has(point))
    .min_by(point => geometry.rounded(point.distance_to(frame.center())))
  can_fit = bounds.width <= frame.width and bounds.height <= frame.height
  (if can_fit { "Over the border" } else { "Too big to fit" }, outside else balloon.oval.center)
}

fn overlaps(scene: Scene) -> List<Flag> {
  var found = List<Flag>()
  for index, balloon in scene.balloons {
    for earlier in scene.balloons[..index] {
      slack = if earlier.speech == balloon.speech { merge_allowance } else { 0 }
      at = earlier.oval.grown(-slack).meeting(balloon.oval.grown(-slack)) else continue
      detail = if earlier.speaker == balloon.speaker {
        "Two of {balloon.speaker}’s"
      } else {
        "{earlier.speaker}’s and {balloon.speaker}’s"
      }

      found.push(Flag { problem: :overlap, detail, at, balloon: index })
      break
    }
  }

  found
}

// This names its panel, since its label may have to stand in another.
fn crowd(scene: Scene, panel_number: Int) -> List<Flag> {
  if not crowding.is_crowded(scene) { return [] }
  detail = "Balloons fill {crowding.percent(scene)}% of panel {panel_number}"
  [Flag { problem: :crowded, detail, at: none, balloon: 0 }]
}
