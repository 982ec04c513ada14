// The holds on the wall. Lengths are whole centimeters, from the wall's bottom left corner.

const max_coordinate = 10_000
pub const max_span = 15_000  // This is longer than the wall's diagonal.

pub type HoldId = distinct Int
pub type Coordinate = Int where 0 <= it <= max_coordinate
pub type Span = Int where 0 <= it <= max_span
pub type Angle = Int where 0 <= it < 360  // In degrees, clockwise from upright.
pub type Kind = jug | crimp | sloper | pinch | pocket | edge | volume

pub data Point { x: Coordinate, y: Coordinate }
pub data Hold { kind: Kind, point: Point, angle: Angle }

// One of a climb's holds, which is none once it has been taken off the wall.
pub data Slot { id: HoldId, hold: Hold? }

// How some holds are to be, with none for each that's to be taken off the wall.
pub type Changes = Map<HoldId, Hold?>

pub fn Slot.after(self, changes: Changes) -> Slot {
  if changes.get(@id) is some(hold) { Slot { id: @id, hold } } else { self }
}

pub fn Point.squared_distance(self, other: Point) -> Int {
  (@x - other.x) * (@x - other.x) + (@y - other.y) * (@y - other.y)
}
