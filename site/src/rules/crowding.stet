// How much of a panel its balloons take from the art.
import ./lettering { Scene }

// The usual rule of thumb is that lettering gets about a third of a panel.
pub const limit = 35

// The balloons' area as a percentage of the panel's. Overlaps and overflow count in full, so moving
// a balloon can't make a panel look roomier than it is.
pub fn percent(scene: Scene) -> Int {
  room = scene.frame.area()
  (scene.balloons.sum(balloon => balloon.oval.area()) * 100 + room / 2) / room
}

pub fn is_crowded(scene: Scene) -> Bool { percent(scene) > limit }
