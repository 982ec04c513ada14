// Words the lines that clients are sent.
import ./climb { Climb, ClimbId, Version }
import ./feed { Batch, Update }
import ./listed { Listed }
import ./preview { Preview }
import ./state { Ascent, AscentKey, Snapshot }
import ./substitutes { Suggestion }
import ./wall { Hold, HoldId, Span }

// A reply of several lines begins with their number.
pub fn listing(items: [Text]) -> Text {
  claim if items.last() is some(last) { result.ends_with(last) }

  var reply = "ok {items.size}"
  for item in items { reply.add("\n{item}") }
  reply
}

pub fn hold(id: HoldId, now: Hold?) -> Text {
  "hold {id} {if now is some(on_wall) { describe(on_wall) } else { "gone" }}"
}

fn describe(on_wall: Hold) -> Text {
  "{on_wall.kind.name} {on_wall.point.x} {on_wall.point.y} {on_wall.angle}"
}

pub fn climb(listed: Listed) -> Text {
  shown = listed.climb
  fields: List<Text> = [
    "climb {listed.id} {listed.status.name}",
    "version={shown.version}",
    "needs={span_or_dash(shown.route.span_needed())}",
    "author={shown.author}",
    "editors={joined(shown.editors.map(editor => "{editor}"))}",
    "holds={ids(shown.route.ids())}",
    "changed={ids(shown.changed_holds().map(slot => slot.id))}",
    "title={shown.title}",
  ]
  fields.join(" ")
}

pub fn pushes(batch: Batch) -> Text {
  var text = ""
  for each in batch.updates { text.add("* {update(each)}\n") }
  if batch.is_synced { text.add("* synced\n") }
  text
}

fn update(pushed: Update) -> Text {
  match pushed {
    :hold(id, now) => hold(id, now)
    :climb(listed) => climb(listed)
    :unlisted(id) => "climb {id} gone"
  }
}

// Tells the staff what their change to a hold did to a climb.
pub fn affected(id: ClimbId, rechecked: Climb) -> Text {
  outcome(id, rechecked.version, rechecked.route.span_needed())
}

// Tells the staff what had been planned for a hold, until their change to it.
pub fn unplanned(id: HoldId, planned: Hold?) -> Text { "unplanned {hold(id, planned)}" }

fn outcome(id: ClimbId, version: Version, needs: Span?) -> Text {
  "affected {id} version={version} needs={span_or_dash(needs)}"
}

pub fn preview(shown: Preview) -> List<Text> {
  heading: Text = "plan {shown.basis.mark()}"
  holds = shown.basis.holds.map(((id, planned)) => hold(id, planned))
  climbs = shown.effects.map(each => {
    "{outcome(each.climb, each.version, each.needs)} was={span_or_dash(each.was)}"
  })

  [heading] + holds + climbs
}

// The words between the first and the last are the arguments of `accept`.
pub fn substitute(id: ClimbId, version: Version, suggestion: Suggestion) -> Text {
  arguments = "{id} {version} {suggestion.replaced} {suggestion.id} {describe(suggestion.hold)}"
  "substitute {arguments} needs={span_or_dash(suggestion.span_needed)}"
}

pub fn snapshot(id: ClimbId, version: Version, saved: Snapshot) -> List<Text> {
  heading: Text = "version {id} {version} author={saved.author} title={saved.title}"
  [heading] + saved.slots.map(slot => hold(slot.id, slot.hold))
}

pub fn ascent(key: AscentKey, saved: Ascent) -> Text {
  (id, version, climber) = key
  "ascent {id} {version} {climber} {saved.recorded}"
}

fn span_or_dash(needed: Span?) -> Text {
  if needed is some(span) { "{span}" } else { "-" }
}

pub fn ids(holds: [HoldId]) -> Text { joined(holds.map(id => "{id}")) }

fn joined(items: [Text]) -> Text {
  if items.is_empty() { "-" } else { items.join(",") }
}
