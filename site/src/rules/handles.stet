// The things on a proof that can be picked up and moved.
import ./comics { Page, Panel }
import ./geometry { Point }
import ./layouts { Spot }
import ./lettering { Scene }
import ./speeches { Speech }

pub type Handle = balloon(speech: Int, part: Int) | tail(speech: Int) | face(id: Int)

// The id of its speech or its face.
pub fn Handle.owner(self) -> Int {
  match self {
    :balloon(id, _) | :tail(id) | :face(id) => id
  }
}

pub fn Handle.position(self, scenes: [Scene]) -> Point? {
  for scene in scenes {
    for balloon in scene.balloons {
      if self == :balloon(balloon.speech, balloon.part) { return balloon.oval.center }
    }

    for tail in scene.tails {
      if self == :tail(tail.speech) { return tail.line.to }
    }

    for head in scene.heads {
      if self == :face(head.face) { return head.oval.center }
    }
  }

  none
}

// Moves a thing as near to a point as its panel allows.
pub fn move(edit page: Page, handle: Handle, to: Point) {
  claim page.panels.size == old page.panels.size
  claim every number, panel in old page.panels {
    every turn, speech in panel.speeches {
      speech.id == handle.owner() or page.panels[number].speeches.get(turn) == speech
    }
  }

  for at, frame in page.layout().frames() {
    put(edit page.panels[at], handle, layouts.spot_at(to, frame))
  }
}

fn put(edit panel: Panel, handle: Handle, spot: Spot) {
  // A drag changes no words, and no other speech.
  claim panel.speeches.size == old panel.speeches.size
  claim every at, before in old panel.speeches {
    panel.speeches[at].text == before.text
      and (before.id == handle.owner() or panel.speeches[at] == before)
  }

  // It moves what's held, and not a balloon that's linked to it.
  claim if (old panel.speeches).find_where(speech => speech.id == handle.owner()) is some(at) {
    is_dragged((old panel.speeches)[at], panel.speeches[at], handle, spot)
  }

  claim panel.faces.size == old panel.faces.size
  claim every at, before in old panel.faces {
    handle == :face(before.id) or panel.faces[at] == before
  }

  if handle is :face(id) {
    if panel.faces.find_where(face => face.id == id) is some(at) { panel.faces[at].spot = spot }
    return
  }

  turn = panel.speeches.find_where(speech => speech.id == handle.owner()) else return
  match handle {
    :balloon(_, part) => panel.speeches[turn].balloons[part].spot = spot
    else => panel.speeches[turn].tail = spot
  }
}

spec fn is_dragged(before: Speech, after: Speech, handle: Handle, spot: Spot) -> Bool {
  match handle {
    :balloon(_, part) =>
      speeches.moves_only(before, after, part) and after.balloons.get(part)?.spot == spot
    :tail(_) => after == Speech { ..before, tail: spot }
    :face(_) => after == before
  }
}
