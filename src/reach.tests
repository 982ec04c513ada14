import ./wall { Hold, HoldId, Point }

fn slots_at(points: [(Int, Int)?]) -> List<Slot> {
  List.filled_by(points.size, i => Slot {
    id: HoldId(i + 1),
    hold: points[i].map(((x, y)) => Hold { kind: :jug, point: Point { x, y }, angle: 0 }),
  })
}

test "a move of exactly the span is within it, and a distance is never rounded down" {
  expect find_chain(slots_at([(0, 0), (90, 120)]), 150) == [0, 1]
  expect find_chain(slots_at([(0, 0), (90, 120)]), 149) is none
  expect find_crux(slots_at([(0, 0), (150, 1)]))?.span == 151
}

test "a chain may go sideways and down, whatever order the holds are listed in" {
  slots = slots_at([(0, 100), (200, 0), (0, 0), (100, 0), (200, 100)])
  expect find_chain(slots, 100) == [0, 2, 3, 1, 4]
  expect find_chain(slots, 200) == [0, 4]
}

test "a hold that's gone is no help, and without a start or a finish there's no chain" {
  expect find_crux(slots_at([(0, 0), none, (0, 200)]))?.span == 200
  expect find_crux(slots_at([none, (0, 100), (0, 200)])) is none
  expect find_crux(slots_at([(0, 0), (0, 100), none])) is none
}

test "holds may be in one place, or at opposite corners" {
  expect find_crux(slots_at([(5, 5), (5, 5)]))?.span == 0
  expect find_crux(slots_at([(0, 0), (10_000, 10_000)]))?.span == 14_143
}

type Small = Int where 0 <= it <= 12

// Finds the fewest moves by trying every pair of holds again and again.
fn fewest_moves(points: [(Small, Small)?], span: Small) -> Int? {
  var reached = Set.of([0])
  for moves in 1..points.size {
    for from in reached.keys() {
      for to, point in points {
        (ax, ay) = points[from] else continue
        (bx, by) = point else continue
        if F64((ax - bx).pow(2) + (ay - by).pow(2)).sqrt() <= F64(span) { reached.add(to) }
      }
    }

    if reached.has(points.size - 1) { return moves }
  }

  none
}

test "a chain has as few moves as a plain search finds" (
  start: (Small, Small),
  between: List<(Small, Small)?>,
  finish: (Small, Small),
) {
  points: List<(Small, Small)?> = [some(start)] + between + [some(finish)]
  slots = slots_at(points.map(point => point.map(((x, y)) => (Int(x), Int(y)))))
  for span in 0..=12 {
    expect find_chain(slots, span).map(chain => chain.size - 1) == fewest_moves(points, span)
  }
}
