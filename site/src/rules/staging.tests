// Helpers that set a scene in a frame of 1000 by 1000.
import ./comics { Face, Panel }
import ./geometry { Point, Rect }
import ./layouts { Spot }
import ./lettering { Scene }
import ./speeches { Speech }

pub const stage = Rect { left: 0, top: 0, width: 1000, height: 1000 }

pub fn spot(x: Int, y: Int) -> Spot { layouts.spot_at(Point { x, y }, stage) }

pub fn speech_at(id: Int, speaker: Str, text: Str, x: Int, y: Int) -> Speech {
  var speech = Speech(id, speaker, text)
  speech.balloons[0].spot = spot(x, y)
  speech
}

pub fn face_at(id: Int, name: Str, x: Int, y: Int) -> Face { Face { id, name, spot: spot(x, y) } }

pub fn scene_of(said: [Speech], faces: [Face] = []) -> Scene {
  lettering.letter_panel(Panel { id: 100, faces, speeches: said }, stage)
}
