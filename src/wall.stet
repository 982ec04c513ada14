// The holds on the wall. Lengths are whole centimeters, from the wall's bottom left corner.

const max_coordinate = 10_000

pub type HoldId = distinct Int
pub type Coordinate = Int where 0 <= it <= max_coordinate
pub type Angle = Int where 0 <= it < 360  // In degrees, clockwise from upright.
pub type Kind = jug | crimp | sloper | pinch | pocket | edge | volume

pub data Point { x: Coordinate, y: Coordinate }
pub data Hold { kind: Kind, point: Point, angle: Angle }
