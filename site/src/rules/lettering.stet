// Turns a panel of the script into a scene, which has the shapes and words that the proof draws.
import ./comics { Page, Panel }
import ./geometry { Oval, Point, Rect, Segment }
import ./layouts
import ./names
import ./speeches { Speech, Voice }
import ./stacks
import ./words { Word }

// A tail goes this much of the way to its speaker's face, and is a stub if there's no face.
const tail_reach = 0.8
const stub_length = 44

// The balloon that's number `part` of a speech, counting from zero.
pub data Lettered {
  speech: Int,
  part: Int,
  speaker: Text,
  voice: Voice,
  oval: Oval,
  lines: List<List<Word>>,
}

// `line` runs from the outline of `oval` to the tip.
pub data Tail { key speech: Int, speaker: Text, voice: Voice, oval: Oval, line: Segment }
pub data Head { key face: Int, name: Text, oval: Oval }

// The balloons are in the script's order.
pub data Scene {
  key panel: Int,
  frame: Rect,
  heads: List<Head>,
  balloons: List<Lettered>,
  tails: List<Tail>,
}

pub fn Lettered.words(self) -> List<Word> { @lines.flat_map(line => line) }

spec fn words_in(balloon: Lettered) -> [Word] { balloon.lines.flat_map(line => line) }

spec fn holds_its_words(balloon: Lettered) -> Bool {
  stacks.encloses(balloon.oval.half_width, balloon.oval.half_height, balloon.lines)
}

pub fn letter_page(page: Page) -> List<Scene> {
  claim result.size == page.panels.size
  claim every at, panel in page.panels {
    result[at].balloons.flat_map(words_in) == panel.speeches.flat_map(speech => speech.words())
  }

  frames = page.layout().frames()
  List.filled_by(page.panels.size, at => letter_panel(page.panels[at], frames[at]))
}

// The paper, together with any balloon that overflows it.
pub fn extent(page: Page) -> Rect {
  var whole = layouts.paper
  for scene in letter_page(page) {
    for balloon in scene.balloons { whole = whole.union(balloon.oval.bounds()) }
  }

  whole
}

pub fn letter_panel(panel: Panel, frame: Rect) -> Scene {
  // Every scripted word appears exactly once, in order, with its emphasis.
  claim result.balloons.flat_map(words_in) == panel.speeches.flat_map(speech => speech.words())
  claim every balloon in result.balloons { stacks.bulges(balloon.lines) }

  // So words can't leave the panel without their oval, which is flagged.
  claim every balloon in result.balloons { holds_its_words(balloon) }
  claim result.frame == frame

  var balloons = List<Lettered>(), tails = List<Tail>()
  for speech in panel.speeches {
    lettered = letter_speech(speech, frame)
    speaker = panel.face_of(speech.speaker).map(face => head_of(face, frame))
    if tail_of(speech, lettered, speaker, frame) is some(tail) { tails.push(tail) }
    balloons.extend(lettered)
  }

  Scene {
    panel: panel.id,
    frame,
    heads: panel.faces.map(face => head_of(face, frame)),
    balloons,
    tails,
  }
}

// This isn't given the other speeches, so nothing that's done to them can move these balloons.
pub fn letter_speech(speech: Speech, frame: Rect) -> List<Lettered> {
  claim result.flat_map(words_in) == speech.words()
  claim every balloon in result {
    balloon.speech == speech.id
      and 0 <= balloon.part < speech.balloons.size
      and balloon.oval.center == speech.balloons[balloon.part].spot.point_in(frame)
      and stacks.bulges(balloon.lines)
      and holds_its_words(balloon)
  }

  parts = speech.words_by_balloon()
  var lettered = List<Lettered>()
  for part, said in parts {
    invariant lettered.flat_map(words_in) == parts[..part].flat_map(done => done)

    if said.is_empty() { continue }
    stack = speech.balloons[part].stack(said)
    lettered.push(Lettered {
      speech: speech.id,
      part,
      speaker: names.display_name(speech.speaker),
      voice: speech.voice,
      oval: stack.oval_at(speech.balloons[part].spot.point_in(frame)),
      lines: stack.lines,
    })
  }

  lettered
}

fn head_of(face: comics.Face, frame: Rect) -> Head {
  oval = geometry.circle(face.spot.point_in(frame), face.radius)
  Head { face: face.id, name: names.display_name(face.name), oval }
}

// A speech has one tail, which leaves whichever of its balloons is nearest to where it points.
fn tail_of(speech: Speech, balloons: [Lettered], speaker: Head?, frame: Rect) -> Tail? {
  if not speech.voice.has_tail { return none }
  last = (try balloons.last()).oval
  stub = frame.nearest(last.center.shifted(-stub_length / 2, last.half_height + stub_length))
  placed = speech.tail.map(spot => spot.point_in(frame))
  target = placed else (speaker?.oval.center else stub)
  oval = (try balloons.min_by(balloon => gap_between(balloon.oval, target))).oval
  root = oval.edge_toward(target)
  tip = if placed is none and speaker is some(head) { short_of(head.oval, root) } else { target }
  Tail {
    speech: speech.id,
    speaker: names.display_name(speech.speaker),
    voice: speech.voice,
    oval,
    line: Segment { from: root, to: clear_of(oval, tip) },
  }
}

fn gap_between(oval: Oval, point: Point) -> Int {
  geometry.rounded(oval.edge_toward(point).distance_to(point))
}

fn short_of(face: Oval, root: Point) -> Point {
  gap = root.distance_to(face.center) - F64(face.half_width)
  root.toward(face.center, max(gap, 0.0) * tail_reach)
}

// A tip that's under its own balloon would be lost, so it sticks out a little.
fn clear_of(oval: Oval, tip: Point) -> Point {
  halo = oval.grown(stub_length / 2)
  if halo.has(tip) { halo.edge_toward(tip) } else { tip }
}

// The pairs of balloons that a link joins.
pub fn Scene.links(self) -> List<(Lettered, Lettered)> {
  var links = List<(Lettered, Lettered)>()
  for at in 1..@balloons.size {
    if @balloons[at - 1].speech == @balloons[at].speech {
      links.push((@balloons[at - 1], @balloons[at]))
    }
  }

  links
}

pub fn Scene.word_count(self) -> Int {
  @balloons.sum(balloon => balloon.lines.sum(line => line.size))
}
