import ./wall { Coordinate, Kind, Point }

fn hold_at(x: Coordinate, y: Coordinate, kind: Kind = :crimp, angle: Angle = 0) -> Hold {
  Hold { kind, point: Point { x, y }, angle }
}

// The crimp at (100, 100) has gone from a climb that needs 120 for its last move anyway. Returns
// the positions in `spare` of the suggested holds.
fn suggested(spare: [Hold]) -> List<Int> {
  slots: List<Slot> = [
    Slot { id: HoldId(100), hold: hold_at(100, 0) },
    Slot { id: HoldId(101), hold: none },
    Slot { id: HoldId(102), hold: hold_at(100, 170) },
    Slot { id: HoldId(103), hold: hold_at(100, 290) },
  ]
  in_use = slots.filter_map(slot => slot.hold.map(hold => (slot.id, hold)))
  wall = List.filled_by(spare.size, i => (HoldId(i), spare[i])) + in_use
  chosen = Slot { id: HoldId(101), hold: hold_at(100, 100) }
  route = Route(slots)
  suggest(route, route.replacing(chosen.id, chosen), chosen, wall)
    .map(suggestion => Int(suggestion.id))
}

test "a hold that keeps the climb within reach beats a closer one of the same kind" {
  expect suggested([hold_at(100, 125), hold_at(100, 60, :jug)]) == [1, 0]
}

test "then the same kind comes first, then the nearest, and then the least turned" {
  expect suggested([hold_at(101, 100, :jug), hold_at(130, 100), hold_at(120, 100)]) == [2, 1, 0]
  expect suggested([hold_at(110, 100, angle: 20), hold_at(90, 100, angle: 350)]) == [1, 0]
}

test "at most three are suggested, and none that's far away or already in the climb" {
  expect suggested(List.filled_by(30, i => hold_at(130 - i, 100))) == [29, 28, 27]
  expect suggested([hold_at(175, 100), hold_at(176, 100)]) == [0]
  expect suggested([]) == []
}

test "the best hold is found if it's among the 20 nearest, and not if it's the 21st" {
  crimp = hold_at(150, 100)
  jugs = List.filled_by(20, i => hold_at(101 + i, 100, :jug))
  expect suggested([crimp] + jugs[..19]) == [0, 1, 2]
  expect suggested([crimp] + jugs) == [1, 2, 3]
}
