// How much of a panel its balloons take from the art.
import ./geometry { Rect }
import ./lettering { Lettered, Scene }

// The usual rule of thumb is that lettering gets about a third of a panel.
pub const limit = 35

// The balloons' area as a percentage of the panel's. Overlaps and overflow count in full, so moving
// a balloon can't make a panel look roomier than it is.
pub fn percent(scene: Scene) -> Int { percent_of(scene.frame, area_of(scene.balloons)) }

pub fn percent_of(frame: Rect, area: Int) -> Int { (area * 100 + frame.area() / 2) / frame.area() }

pub fn area_of(balloons: [Lettered]) -> Int { balloons.sum(balloon => balloon.oval.area()) }

pub fn is_crowded(scene: Scene) -> Bool { percent(scene) > limit }
