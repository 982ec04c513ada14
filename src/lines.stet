// Words the lines that clients are sent.
import ./wall { Hold, HoldId }

// A reply of several lines begins with their number.
pub fn listing(items: [Text]) -> Text {
  var reply = "ok {items.size}"
  for item in items { reply.add("\n{item}") }
  reply
}

pub fn hold(id: HoldId, on_wall: Hold) -> Text { "hold {id} {describe(on_wall)}" }

fn describe(on_wall: Hold) -> Text {
  "{on_wall.kind.name} {on_wall.point.x} {on_wall.point.y} {on_wall.angle}"
}
