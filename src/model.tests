// Runs generated steps on the real server and on a plain model, which calls none of its code. After
// each step, a viewer who has only been pushed changes has to have the model's list.
import server/scenarios
import ./scenes { join, receive, send, with_server }

// With so few of everything, steps often meet on the same hold or climb.
type HoldNumber = Int where 1 <= it <= 5
type ClimbNumber = Int where 1 <= it <= 2
type Cell = Int where 0 <= it <= 6
type Member = ann | bo

type Step =
  | move(hold: HoldNumber, x: Cell, y: Cell)
  | remove(hold: HoldNumber)
  | invite(member: Member, climb: ClimbNumber, editor: Member)
  | revise(member: Member, climb: ClimbNumber, is_late: Bool, first: HoldNumber, count: HoldNumber)
  | accept(member: Member, climb: ClimbNumber, is_late: Bool, out: HoldNumber, into: HoldNumber)
  | climbed(member: Member, climb: ClimbNumber, is_late: Bool)

const viewer_span = 3

// `chosen` has where each hold was when it was chosen, and `history` has where they all were in
// each version.
data ModelClimb {
  author: Member,
  editor: Member? = none,
  holds: List<Int>,
  chosen: Map<Int, (Int, Int)> = Map(),
  history: List<Text> = [],
}

data Model {
  wall: Map<Int, (Int, Int)> = Map(),
  climbs: List<ModelClimb> = [],
  ascents: Set<(Int, Int, Member)> = Set(),
}

fn Model.layout(self, holds: [Int]) -> Text {
  lines = holds.map(id => if @wall.get(id) is some((x, y)) {
    "hold {id} jug {x} {y} 0"
  } else {
    "hold {id} gone"
  })

  lines.join("\n")
}

// Gives a new version to each climb that no longer looks like its last one.
fn Model.note_versions(edit self) {
  for i in 0..@climbs.size {
    layout = @layout(@climbs[i].holds)
    if @climbs[i].history.last() != layout { @climbs[i].history.push(layout) }
  }
}

fn Model.choose(edit self, climb: ClimbNumber, holds: [Int]) {
  for id in holds {
    @climbs[climb - 1].chosen[id] = @wall.get(id) else panic("it's on the wall")
  }
}

fn Model.changed(self, climb: ModelClimb) -> List<Int> {
  climb.holds.filter(id => @wall.get(id) != climb.chosen.get(id))
}

fn Model.can_climb(self, holds: [Int], span: Int) -> Bool {
  var reached = Set.of([holds[0]])
  for _ in holds {
    for from in reached.keys() {
      for to in holds {
        (ax, ay) = @wall.get(from) else continue
        (bx, by) = @wall.get(to) else continue
        if F64((ax - bx).pow(2) + (ay - by).pow(2)).sqrt() <= F64(span) { reached.add(to) }
      }
    }
  }

  reached.has(holds[holds.size - 1])
}

fn commas(ids: [Int]) -> Text {
  if ids.is_empty() { "-" } else { ids.map(id => "{id}").join(",") }
}

fn Model.line(self, number: ClimbNumber) -> Text {
  climb = @climbs[number - 1]
  needs = List.filled_by(10, span => span).find_where(span => @can_climb(climb.holds, span))
  status = if @can_climb(climb.holds, viewer_span) {
    "reachable"
  } else if needs is none {
    "broken"
  } else {
    "too_far"
  }

  "* climb {number} {status} version={climb.history.size} needs={needs.map(n => "{n}") else "-"} "
    + "author={climb.author.name} editors={climb.editor?.name else "-"} "
    + "holds={commas(climb.holds)} changed={commas(@changed(climb))} title=t"
}

// Takes the step on the server, and on the model if it should be allowed. Returns whether it
// should, and the server's reply.
fn Model.take_step(edit self, step: Step) -> (Bool, Text) {
  match step {
    :move(hold, x, y) => {
      is_allowed = @wall.has(hold)
      if is_allowed { @wall[hold] = (x, y) }
      (is_allowed, send("sam", "move {hold} {x} {y}"))
    }
    :remove(hold) => (@wall.swap_remove(hold) is not none, send("sam", "remove {hold}"))
    :invite(member, number, editor) => {
      is_allowed = member == @climbs[number - 1].author
      if is_allowed and editor != member { @climbs[number - 1].editor = editor }
      (is_allowed, send(member.name, "invite {number} {editor.name}"))
    }
    :revise(member, number, is_late, first, count) => {
      climb = copy @climbs[number - 1]
      holds = List.filled_by(count, i => (first + i) % 5 + 1).filter(id => @wall.has(id))
      may_edit = member == climb.author or (climb.editor == member and @changed(climb).is_empty())
      is_allowed = may_edit and not is_late and holds.size >= 2
      if is_allowed {
        @climbs[number - 1].holds = holds
        @choose(number, holds)
      }

      (is_allowed, send(member.name, "edit {number} {climb.seen(is_late)} {commas(holds)}"))
    }
    :accept(member, number, is_late, out, into) => {
      climb = copy @climbs[number - 1]
      fits = @changed(climb).has(out) and @wall.has(into) and not climb.holds.has(into)
      is_allowed = member == climb.author and not is_late and fits
      if is_allowed {
        @climbs[number - 1].holds = climb.holds.map(id => if id == out { into } else { id })
        @choose(number, [into])
      }

      (x, y) = @wall.get(into) else (0, 0)
      request = "accept {number} {climb.seen(is_late)} {out} {into} jug {x} {y} 0"
      (is_allowed, send(member.name, request))
    }
    :climbed(member, number, is_late) => {
      climb = copy @climbs[number - 1]
      version = climb.seen(is_late)
      is_allowed = climb.history.get(version - 1) is some(layout) and has_both_ends(layout)
      if is_allowed { @ascents.add((number, version, member)) }
      (is_allowed, send(member.name, "climbed {number} {version}"))
    }
  }
}

// A member who is late has seen only the version before the latest.
fn ModelClimb.seen(self, is_late: Bool) -> Int {
  @history.size - if is_late { 1 } else { 0 }
}

fn has_both_ends(layout: Str) -> Bool {
  not layout.lines()[0].ends_with("gone") and not layout.ends_with("gone")
}

// Sets up the same wall and climbs on the server and in a model.
fn open_gym() -> Model {
  var model = Model {}
  for id in 1..=5 {
    expect send("sam", "place jug 0 {id} 0") == "ok {id}"
    model.wall[id] = (0, id)
  }

  for i, author in Member.all {
    holds: List<Int> = [1 + i, 3, 5]
    _ = join(author.name)
    expect send(author.name, "set {commas(holds)} t") == "ok {i + 1}"
    model.climbs.push(ModelClimb { author, holds })
    model.choose(i + 1, holds)
  }

  model.note_versions()
  model
}

fn update_list(edit list: Map<Text, Text>, pushed: Str) {
  for line in pushed.lines() {
    if line.words().list() is ["*", "climb", number, ..] { list[number] = line }
  }
}

fn Model.expect_history(self, number: ClimbNumber) {
  for i, layout in @climbs[number - 1].history {
    expect send("sam", "show {number} {i + 1}").lines()[2..].join("\n") == layout
  }

  ascents = send("sam", "ascents {number}").lines()[1..].map(line => line.cut_last(' ').0 + "")
  expected = @ascents.filter_map(((climb, version, member)) => {
    if climb == number { some("ascent {climb} {version} {member.name}") } else { none }
  })

  expect ascents.sorted() == expected.sorted()
}

test "the server agrees with a plain model" (steps: List<Step>) with scenarios {
  set_time_limit(120s)
  with_server(() => {
    var model = open_gym(), list = Map<Text, Text>()
    _ = join("viewer")
    update_list(edit list, send("viewer", "watch {viewer_span}"))

    for step in steps {
      (is_allowed, reply) = model.take_step(step)
      expect reply.starts_with(if is_allowed { "ok" } else { "err" })
      model.note_versions()
      update_list(edit list, receive("viewer"))
      expect list.values() == [model.line(1), model.line(2)]
    }

    for number in 1..=2 { model.expect_history(number) }
  })
}
