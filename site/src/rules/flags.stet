// Finds what would trip a reader up in a scene.
import ./crowding
import ./geometry { Point }
import ./lettering { Head, Lettered, Scene, Tail }
import ./reading

// Linked balloons may merge by this much, which is less than the air round their words.
const merge_allowance = 8

pub table Problem | title: Str {
  early_answer    | "Answer before question"
  out_of_order    | "Read out of order"
  crossed_tails   | "Crossed tails"
  covered_face    | "Covered face"
  overflow        | "Overflow"
  overlap         | "Balloons overlap"
  crowded         | "Crowded panel"
}

// `at` is where it is, unless it's about the whole panel. `balloon` is the position in the scene of
// the one to look at.
pub data Flag { problem: Problem, detail: Text, at: Point?, balloon: Int }

pub fn find(scene: Scene, panel_number: Int) -> List<Flag> {
  // A balloon that leaves its panel is never passed over.
  claim every at, balloon in scene.balloons {
    if spills(balloon, scene) {
      result.any(flag => flag.problem == :overflow and flag.balloon == at)
    }
  }

  // An answer is flagged just if it's read before its question.
  claim if reading_order(scene) returns order {
    every at in 0..scene.balloons.size {
      is_flagged(result, :early_answer, at) == is_early_answer(at, order, scene.balloons)
    }
  }

  // Each pair of tails that cross has one flag.
  claim result.count(flag => flag.problem == :crossed_tails) == crossings(scene.tails)

  // So has each face that a balloon is found to meet.
  claim result.count(flag => flag.problem == :covered_face)
    == scene.heads.count(head => is_covered(head, scene))

  misreadings(scene)
    + crossed_tails(scene)
    + covered_faces(scene)
    + overflows(scene)
    + overlaps(scene)
    + crowd(scene, panel_number)
}

spec fn is_flagged(found: [Flag], problem: Problem, balloon: Int) -> Bool {
  any flag in found { flag.problem == problem and flag.balloon == balloon }
}

pub fn reading_order(scene: Scene) -> List<Int> {
  reading.order(scene.balloons.map(balloon => balloon.oval))
}

// Whether `order` comes to a balloon before a question that it answers.
spec fn is_early_answer(reply: Int, order: [Int], balloons: [Lettered]) -> Bool {
  any step, at in order {
    at == reply and answers_any(reply, order[step + 1..], balloons)
  }
}

spec fn answers_any(reply: Int, questions: [Int], balloons: [Lettered]) -> Bool {
  any question in questions { is_answer(reply, question, balloons) }
}

spec fn is_answer(reply: Int, question: Int, balloons: [Lettered]) -> Bool {
  opaque
  0 <= reply < balloons.size
    and 0 <= question < balloons.size
    and has_question_mark(balloons[question])
    and any first in question + 1..balloons.size {
      balloons[first].speech == balloons[reply].speech
        and could_answer(balloons[first], balloons[question])
        and every between in question..first {
          not could_answer(balloons[between], balloons[question])
        }
    }
}

spec fn could_answer(later: Lettered, question: Lettered) -> Bool {
  later.speaker != question.speaker
    and if question.voice is :spoken | :whisper { later.voice is :spoken | :whisper }
}

spec fn has_question_mark(balloon: Lettered) -> Bool {
  any word in balloon.lines.flat_map(line => line) {
    any letter in word.letters { letter.char is '?' | '？' | '؟' | '‽' }
  }
}

fn misreadings(scene: Scene) -> List<Flag> {
  claim every flag in result { flag.problem is :early_answer | :out_of_order }
  claim if reading_order(scene) returns thread {
    every at in 0..scene.balloons.size {
      is_flagged(result, :early_answer, at) == is_early_answer(at, thread, scene.balloons)
    }
  }

  order = reading_order(scene)
  var found = List<Flag>()
  for step, at in order {
    invariant every flag in found {
      flag.problem == :out_of_order
        or (flag.problem == :early_answer and is_early_answer(flag.balloon, order, scene.balloons))
    }

    invariant every done in 0..step {
      if answers_any(order[done], order[done + 1..], scene.balloons) {
        is_flagged(found, :early_answer, order[done])
      }
    }

    if misreading(scene, at, order[step + 1..]) is some(flag) { found.push(flag) }
  }

  found
}

// What's wrong, if anything, with reading one balloon while these others are unread.
fn misreading(scene: Scene, at: Int, unread: [Int]) -> Flag? {
  claim (result?.problem == :early_answer) == answers_any(at, unread, scene.balloons)
  claim if result is some(flag) {
    flag.balloon == at and flag.problem is :early_answer | :out_of_order
  }

  balloon = scene.balloons[at]
  rim = balloon.oval.grown(10).edge_at(50)
  if unread.first_where(other => answers(scene.balloons, at, other)) is some(question) {
    detail = "{scene.balloons[question].speaker} hasn’t asked yet"
    return Flag { problem: :early_answer, detail, at: rim, balloon: at }
  }

  if not unread.has(at - 1) { return none }
  skipped = scene.balloons[at - 1].speaker
  detail = if skipped == balloon.speaker {
    "{skipped}’s balloons are swapped"
  } else {
    "{balloon.speaker} is read before {skipped}"
  }

  Flag { problem: :out_of_order, detail, at: rim, balloon: at }
}

// The answer to a question is the next speech by someone else, and is aloud if the question was.
fn answers(balloons: [Lettered], reply: Int, question: Int) -> Bool {
  require 0 <= reply < balloons.size
  claim result == is_answer(reply, question, balloons)

  asker = balloons[question]
  answer = balloons[question..].first_where(later => {
    later.speaker != asker.speaker and (later.voice.is_aloud() or not asker.voice.is_aloud())
  }) else return false

  answer.speech == balloons[reply].speech and asker.words().any(word => word.asks())
}

// How many pairs of these tails cross.
spec fn crossings(tails: [Tail]) -> Int {
  last = tails.last() else return 0
  crossings(tails[..tails.size - 1]) + crossings_with(last, tails[..tails.size - 1])
}

spec fn crossings_with(tail: Tail, others: [Tail]) -> Int {
  others.count(other => geometry.do_cross(other.line, tail.line))
}

fn crossed_tails(scene: Scene) -> List<Flag> {
  claim every flag in result { flag.problem == :crossed_tails }
  claim result.size == crossings(scene.tails)

  var found = List<Flag>()
  for index, tail in scene.tails {
    invariant found.size == crossings(scene.tails[..index])

    for done, earlier in scene.tails[..index] {
      invariant found.size
        == crossings(scene.tails[..index]) + crossings_with(tail, scene.tails[..done])

      at = earlier.line.crossing(tail.line) else continue
      balloon =
        scene.balloons.find_where(it => it.speech == tail.speech) else panic("a tail has a balloon")
      found.push(Flag {
        problem: :crossed_tails,
        detail: "{earlier.speaker}’s and {tail.speaker}’s",
        at,
        balloon,
      })
    }
  }

  found
}

// `Oval.meeting` samples an outline, and is only tested.
spec fn is_covered(head: Head, scene: Scene) -> Bool {
  any balloon in scene.balloons { head.oval.meeting(balloon.oval) is not none }
}

fn covered_faces(scene: Scene) -> List<Flag> {
  claim every flag in result { flag.problem == :covered_face }
  claim result.size == scene.heads.count(head => is_covered(head, scene))

  var found = List<Flag>()
  for head in scene.heads {
    if covering(head, scene) is some(flag) { found.push(flag) }
  }

  found
}

fn covering(head: Head, scene: Scene) -> Flag? {
  claim (result is not none) == is_covered(head, scene)
  claim if result is some(flag) { flag.problem == :covered_face }

  for index, balloon in scene.balloons {
    at = balloon.oval.edge_toward(head.oval.meeting(balloon.oval) else continue)
    return Flag {
      problem: :covered_face,
      detail: "A balloon hides {head.name}",
      at,
      balloon: index,
    }
  }

  none
}

spec fn spills(balloon: Lettered, scene: Scene) -> Bool {
  (oval, frame) = (balloon.oval, scene.frame)
  oval.center.x - oval.half_width < frame.left
    or oval.center.x + oval.half_width > frame.left + frame.width
    or oval.center.y - oval.half_height < frame.top
    or oval.center.y + oval.half_height > frame.top + frame.height
}

fn overflows(scene: Scene) -> List<Flag> {
  claim every flag in result { flag.problem == :overflow }
  claim every at, balloon in scene.balloons {
    spills(balloon, scene) == result.any(flag => flag.problem == :overflow and flag.balloon == at)
  }

  var found = List<Flag>()
  for index, balloon in scene.balloons {
    if scene.frame.holds(balloon.oval.bounds()) { continue }
    (detail, at) = describe_overflow(balloon, scene)
    found.push(Flag { problem: :overflow, detail, at, balloon: index })
  }

  found
}

fn describe_overflow(balloon: Lettered, scene: Scene) -> (Text, Point) {
  (bounds, frame) = (balloon.oval.bounds(), scene.frame)
  outline = List.filled_by(36, step => balloon.oval.edge_at(10 * step))
  outside = outline
    .filter(point => not frame.has(point))
    .min_by(point => geometry.rounded(point.distance_to(frame.center())))
  can_fit = bounds.width <= frame.width and bounds.height <= frame.height
  (if can_fit { "Over the border" } else { "Too big to fit" }, outside else balloon.oval.center)
}

fn overlaps(scene: Scene) -> List<Flag> {
  claim every flag in result { flag.problem == :overlap }

  var found = List<Flag>()
  for index, balloon in scene.balloons {
    for earlier in scene.balloons[..index] {
      slack = if earlier.speech == balloon.speech { merge_allowance } else { 0 }
      at = earlier.oval.grown(-slack).meeting(balloon.oval.grown(-slack)) else continue
      detail = if earlier.speaker == balloon.speaker {
        "Two of {balloon.speaker}’s"
      } else {
        "{earlier.speaker}’s and {balloon.speaker}’s"
      }

      found.push(Flag { problem: :overlap, detail, at, balloon: index })
      break
    }
  }

  found
}

// This names its panel, since its label may have to stand in another.
fn crowd(scene: Scene, panel_number: Int) -> List<Flag> {
  claim every flag in result { flag.problem == :crowded }

  if not crowding.is_crowded(scene) { return [] }
  detail = "Balloons fill {crowding.percent(scene)}% of panel {panel_number}"
  [Flag { problem: :crowded, detail, at: none, balloon: 0 }]
}
