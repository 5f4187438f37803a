// Helpers that set a scene, and read back where things are in it.
import ./comics { Comic, Face, Panel }
import ./geometry { Point, Rect }
import ./layouts { Spot }
import ./lettering { Scene }
import ./speeches { Speech }

pub const stage = Rect { left: 0, top: 0, width: 1000, height: 1000 }

pub fn spot(x: Int, y: Int) -> Spot { layouts.spot_at(Point { x, y }, stage) }

pub fn speech_at(id: Int, speaker: Str, text: Str, x: Int, y: Int) -> Speech {
  var speech = Speech(id, speaker, text)
  speech.balloons[0].spot = spot(x, y)
  speech
}

// A speech that's split after each word whose entry in `splits` is true. Each balloon has its own
// number as its spot's `across`, so a test can tell which ones outlast an edit.
pub fn numbered_speech(id: Int, text: Str, splits: [Bool]) -> Speech {
  var speech = Speech(id, "Odo", text)
  for at in reverse 0..splits.size {
    if splits[at] { speech.split(0, at + 1) }
  }

  for at in 0..speech.balloons.size { speech.balloons[at].spot = Spot { across: at, down: 0 } }
  speech
}

pub fn face_at(id: Int, name: Str, x: Int, y: Int) -> Face { Face { id, name, spot: spot(x, y) } }

pub fn scene_of(said: [Speech], faces: [Face] = []) -> Scene {
  lettering.letter_panel(Panel { id: 100, faces, speeches: said }, stage)
}

pub fn balloon_spots(comic: Comic) -> List<Spot> {
  comic.speeches().flat_map(speech => speech.balloons.map(balloon => balloon.spot))
}
