// Runs generated steps on the real server and on a plain model, which calls none of its code. Each
// reply has to be the model's, and so does the list of a viewer who has only been pushed changes.
import server/scenarios
import ./scenes { join, preview, receive, send, with_server }

// With so few of everything, steps often meet on the same hold or climb. The gym opens with five
// holds and two climbs, so the last of each number is of one that may not exist yet.
type HoldNumber = Int where 1 <= it <= 6
type ClimbNumber = Int where 1 <= it <= 3
type Cell = Int where 0 <= it <= 6
type QuarterTurns = Int where 0 <= it <= 3
type Shape = jug | crimp
type Member = ann | bo

type WallStep =
  | place(shape: Shape, x: Cell, y: Cell, turns: QuarterTurns)
  | move(hold: HoldNumber, x: Cell, y: Cell)
  | turn(hold: HoldNumber, turns: QuarterTurns)
  | remove(hold: HoldNumber)
  | restore(hold: HoldNumber)

type Step =
  | at_once(WallStep)
  | plan(WallStep)
  | discard
  | set(member: Member, first: HoldNumber, count: HoldNumber)
  | invite(member: Member, climb: ClimbNumber, editor: Member)
  | uninvite(member: Member, climb: ClimbNumber, editor: Member)
  | revise(member: Member, climb: ClimbNumber, is_late: Bool, first: HoldNumber, count: HoldNumber)
  | keep(member: Member, climb: ClimbNumber)  // An edit that lists the holds that are left.
  | accept(member: Member, climb: ClimbNumber, is_late: Bool, out: HoldNumber, into: HoldNumber)
  | climbed(member: Member, climb: ClimbNumber, is_late: Bool)
  | retire(member: Member?, climb: ClimbNumber)  // With no member, the staff ask.

// After each step, an author may take one of the substitutes that are suggested.
data Round { step: Step, suggestion: (ClimbNumber, Cell)? }

const cell_size = 25

// ## The model

data ModelHold { shape: Shape, x: Int, y: Int, angle: Int }

// `chosen` has how each hold was when it was chosen, and `history` has how they all were in each
// version.
data ModelClimb {
  author: Member,
  editor: Member? = none,
  is_retired: Bool = false,
  holds: List<Int> = [],
  chosen: Map<Int, ModelHold> = Map(),
  history: List<Text> = [],
}

// The plan is a whole second wall.
data Model {
  wall: Map<Int, ModelHold> = Map(),
  planned_wall: Map<Int, ModelHold> = Map(),
  plan_changes: Int = 0,
  past_walls: List<Map<Int, ModelHold>> = [],
  holds_placed: Int = 0,
  climbs: List<ModelClimb> = [],
  ascents: Set<(Int, Int, Member)> = Set(),
}

// The word that follows "err".
data Refusal { word: Text }

fn refuse_if(is_refused: Bool, word: Str) {
  if is_refused { fail Refusal { word } }
}

fn ModelHold.words(self) -> Text { "{@shape.name} {@x} {@y} {@angle}" }

fn distance(a: ModelHold, b: ModelHold) -> F64 {
  F64((a.x - b.x).pow(2) + (a.y - b.y).pow(2)).sqrt()
}

fn can_climb(holds: [ModelHold?], span: Int) -> Bool {
  var reached = Set.of([0])
  for _ in holds {
    for from in reached.keys() {
      for to, hold in holds {
        (some(a), some(b)) = (holds[from], hold) else continue
        if distance(a, b) <= F64(span) { reached.add(to) }
      }
    }
  }

  reached.has(holds.size - 1)
}

// The shortest span is the length of one of the moves.
fn needs(holds: [ModelHold?]) -> Int? {
  on_wall = holds.filter_map(hold => hold)
  spans = on_wall.flat_map(a => on_wall.map(b => distance(a, b).ceil().to_int_clamped(0, 1_000)))
  spans.sorted().first_where(span => can_climb(holds, span))
}

fn or_dash(span: Int?) -> Text { span.map(n => "{n}") else "-" }

fn commas(ids: [Int]) -> Text {
  if ids.is_empty() { "-" } else { ids.map(id => "{id}").join(",") }
}

fn listing(lines: [Text]) -> Text { (["ok {lines.size}"] + lines).join("\n") }

fn Model.hold(self, id: Int) -> ModelHold { @wall.get(id) else fail Refusal { word: "no_hold" } }

fn Model.climb(self, number: Int) -> ModelClimb {
  refuse_if(number > @climbs.size or @climbs[number - 1].is_retired, "no_climb")
  @climbs[number - 1]
}

fn Model.look_up(self, holds: [Int]) -> List<ModelHold?> { holds.map(id => @wall.get(id)) }

fn Model.hold_line(self, id: Int) -> Text { "hold {id} {@wall.get(id)?.words() else "gone"}" }

fn Model.layout(self, holds: [Int]) -> Text { holds.map(id => @hold_line(id)).join("\n") }

fn Model.changed(self, climb: ModelClimb) -> List<Int> {
  climb.holds.filter(id => @wall.get(id) != climb.chosen.get(id))
}

fn Model.climb_line(self, number: Int, span: Int) -> Text {
  climb = @climbs[number - 1]
  holds = @look_up(climb.holds)
  status = if can_climb(holds, span) {
    "reachable"
  } else if holds[0] is none or holds[holds.size - 1] is none {
    "broken"
  } else {
    "too_far"
  }

  "climb {number} {status} version={climb.history.size} needs={or_dash(needs(holds))} "
    + "author={climb.author.name} editors={climb.editor?.name else "-"} "
    + "holds={commas(climb.holds)} changed={commas(@changed(climb))} title=t{number}"
}

// Gives a new version to each climb that no longer looks like its last one, and returns a line
// about each of those.
fn Model.note_versions(edit self) -> List<Text> {
  var affected = List<Text>()
  for i in 0..@climbs.size {
    layout = @layout(@climbs[i].holds)
    if @climbs[i].is_retired or @climbs[i].history.last() == layout { continue }
    @climbs[i].history.push(layout)
    span = or_dash(needs(@look_up(@climbs[i].holds)))
    affected.push("affected {i + 1} version={@climbs[i].history.size} needs={span}")
  }

  affected
}

// Gives a climb these holds, of which `accepted` are chosen as they now are. Returns its version.
fn Model.choose(edit self, number: Int, holds: [Int], accepted: [Int]) -> Int {
  was = copy @climbs[number - 1]
  @climbs[number - 1].holds = holds
  for id in accepted { @climbs[number - 1].chosen[id] = @hold(id) }
  if holds != was.holds or not @changed(was).is_empty() {
    @climbs[number - 1].history.push(@layout(holds))
  }

  @climbs[number - 1].history.size
}

fn Model.last_stood(self, id: Int) -> ModelHold {
  sightings = (@past_walls + [@wall]).filter_map(wall => wall.get(id))
  sightings.last() else fail Refusal { word: "no_hold" }
}

// Returns the hold that a step is about, and how the step would leave it on `wall`.
fn Model.outcome(edit self, step: WallStep, wall: Map<Int, ModelHold>) -> (Int, ModelHold?) {
  if step is :move(id, _, _) | :turn(id, _) | :remove(id) { refuse_if(not wall.has(id), "no_hold") }
  match step {
    :place(shape, x, y, turns) => {
      @holds_placed += 1
      (@holds_placed, ModelHold { shape, x: x * cell_size, y: y * cell_size, angle: turns * 90 })
    }
    :move(id, x, y) => (id, ModelHold { ..wall[id], x: x * cell_size, y: y * cell_size })
    :turn(id, turns) => (id, ModelHold { ..wall[id], angle: turns * 90 })
    :remove(id) => (id, none)
    :restore(id) => (id, @last_stood(id))
  }
}

fn put(edit wall: Map<Int, ModelHold>, id: Int, now: ModelHold?) {
  if now is some(hold) { wall[id] = hold } else { wall.swap_remove(id) }
}

fn Model.change_wall(edit self, step: WallStep) -> Text {
  (id, now) = @outcome(step, @wall)
  previewed = @preview_lines().filter(line => line.starts_with("hold "))
  if now != @wall.get(id) { put(edit @planned_wall, id, now) }
  @past_walls.push(@wall)
  put(edit @wall, id, now)
  if step is :place(_, _, _, _) { return "ok {id}" }

  // Whatever has left the preview without being done has to be mentioned.
  affected = @note_versions()
  accounted_for = @preview_lines() + [@hold_line(id)]
  cancelled = previewed.filter(line => not accounted_for.has(line))
  listing(affected + cancelled.map(line => "unplanned {line}"))
}

// ## Resets

fn Model.change_plan(edit self, step: WallStep) -> Text {
  (id, now) = @outcome(step, @planned_wall)
  put(edit @planned_wall, id, now)
  if step is :place(_, _, _, _) { "ok {id}" } else { "ok" }
}

fn Model.planned_ids(self) -> List<Int> {
  List.filled_by(@holds_placed, i => i + 1).filter(id => @planned_wall.get(id) != @wall.get(id))
}

fn Model.plan(self) -> List<(Int, ModelHold?)> {
  @planned_ids().map(id => (id, @planned_wall.get(id)))
}

// Returns the lines that follow a preview's mark, by trying the plan on a copy of the gym.
fn Model.preview_lines(self) -> List<Text> {
  var later = Model { ..self, wall: @planned_wall }
  climbs = later.note_versions().map(line => {
    number = line.words().get(1)?.to_int() else panic("it begins with the climb")
    "{line} was={or_dash(needs(@look_up(@climbs[number - 1].holds)))}"
  })

  @planned_ids().map(id => later.hold_line(id)) + climbs
}

// Commits with a mark that was given when the gym was as in `previewed`.
fn Model.commit(edit self, mark: Str, previewed: Model) {
  reply = send("sam", "commit {mark}")
  if @plan_changes != previewed.plan_changes or @preview_lines() != previewed.preview_lines() {
    expect reply == "err stale"
    return
  }

  @past_walls.push(@wall)
  @wall = @planned_wall
  expect reply == listing(@note_versions())
}

fn Model.expect_preview(self) {
  heading: Text = "plan MARK"
  expect preview().1 == listing([heading] + @preview_lines())
}

// ## Substitutes

data Offer { out: Int, into: Int, needs: Int? }

fn excess(span: Int?, over: Int?) -> Int {
  if span is some(now) and over is some(before) { max(now - before, 0) } else { 0 }
}

// Lower is better, and these are compared in order.
fn Model.demerits(self, climb: ModelClimb, offer: Offer) -> List<Int> {
  (was, hold) = (climb.chosen[offer.out], @wall[offer.into])
  unchanged = needs(climb.holds.map(id => if id == offer.out { some(was) } else { @wall.get(id) }))
  as_chosen = needs(climb.holds.map(id => climb.chosen.get(id)))
  mended =
    needs(climb.holds.map(id => if id == offer.out { some(hold) } else { climb.chosen.get(id) }))
  turn = (hold.angle - was.angle).floor_mod(360)
  [
    excess(offer.needs, unchanged),
    excess(mended, as_chosen),
    if hold.shape == was.shape { 0 } else { 1 },
    (hold.x - was.x).pow(2) + (hold.y - was.y).pow(2),
    if turn > 180 { 360 - turn } else { turn },
    offer.into,
  ]
}

// It leaves out the limit of the 20 nearest holds, which substitutes.tests has.
fn Model.offers(self, climb: ModelClimb) -> List<Offer> {
  @changed(climb).flat_map(out => {
    var offers = List<Offer>()
    for into, hold in @wall {
      if climb.holds.has(into) or distance(hold, climb.chosen[out]) > 75.0 { continue }
      holds = climb.holds.map(id => if id == out { into } else { id })
      offers.push(Offer { out, into, needs: needs(@look_up(holds)) })
    }

    offers.sort_by(offer => @demerits(climb, offer))
    offers.truncate(3)
    offers
  })
}

fn Model.suggestions(self, number: Int) -> Text {
  climb = @climb(number)
  listing(@offers(climb).map(offer => {
    "substitute {number} {climb.history.size} {offer.out} {offer.into} "
      + "{@wall[offer.into].words()} needs={or_dash(offer.needs)}"
  }))
}

// The author copies one of the server's suggestions into an `accept`, if it has any. The climb then
// has to need the span that the suggestion showed.
fn Model.take_suggestion(edit self, number: Int, choice: Size) {
  climb = @climb(number) catch _ { return }
  offers = @offers(climb)
  if offers.is_empty() { return }
  offer = offers[choice % offers.size]
  printed = send("sam", "suggest {number}").lines()[1 + choice % offers.size] + ""
  (arguments, shown) = printed.trim_prefix("substitute ").cut_last(' ')

  holds = climb.holds.map(id => if id == offer.out { offer.into } else { id })
  version = @choose(number, holds, [offer.into])
  expect send(climb.author.name, "accept {arguments}") == "ok {version}"
  expect send("sam", "list 0 {number - 1}").lines()[1].words().get(4) == shown
}

// ## Steps

// Some holds that are on the wall, in a row from the one after `first`.
fn Model.pick(self, first: Int, count: Int) -> List<Int> {
  List.filled_by(count, i => (first + i) % 6 + 1).filter(id => @wall.has(id))
}

fn Model.still_on_wall(self, number: Int) -> List<Int> {
  climb = @climbs.get(number - 1) else return []
  climb.holds.filter(id => @wall.has(id))
}

// A member who is late has seen only the version before the latest.
fn Model.seen(self, number: Int, is_late: Bool) -> Int {
  (@climbs.get(number - 1)?.history.size else 1) - if is_late { 1 } else { 0 }
}

fn WallStep.request(self) -> Text {
  match self {
    :place(shape, x, y, turns) => "place {shape.name} {x * cell_size} {y * cell_size} {turns * 90}"
    :move(hold, x, y) => "move {hold} {x * cell_size} {y * cell_size}"
    :turn(hold, turns) => "turn {hold} {turns * 90}"
    :remove(hold) => "remove {hold}"
    :restore(hold) => "restore {hold}"
  }
}

// Returns who sends the step's request, and what it is.
fn Model.request(self, step: Step) -> (Text, Text) {
  match step {
    :at_once(on_wall) => ("sam", on_wall.request())
    :plan(on_wall) => ("sam", "plan {on_wall.request()}")
    :discard => ("sam", "discard")
    :set(member, first, count) => {
      (member.name, "set {commas(@pick(first, count))} t{@climbs.size + 1}")
    }
    :invite(member, number, editor) => (member.name, "invite {number} {editor.name}")
    :uninvite(member, number, editor) => (member.name, "uninvite {number} {editor.name}")
    :revise(member, number, is_late, first, count) => {
      (member.name, "edit {number} {@seen(number, is_late)} {commas(@pick(first, count))}")
    }
    :keep(member, number) => {
      (member.name, "edit {number} {@seen(number, false)} {commas(@still_on_wall(number))}")
    }
    :accept(member, number, is_late, out, into) => {
      described = @wall.get(into)?.words() else "jug 0 0 0"
      (member.name, "accept {number} {@seen(number, is_late)} {out} {into} {described}")
    }
    :climbed(member, number, is_late) => (member.name, "climbed {number} {@seen(number, is_late)}")
    :retire(member, number) => (member?.name else "sam", "retire {number}")
  }
}

fn Model.revise(edit self, member: Member, number: Int, is_late: Bool, holds: [Int]) -> Text {
  refuse_if(holds.size < 2 or @seen(number, is_late) == 0, "bad")
  climb = @climb(number)
  refuse_if(member != climb.author and member != climb.editor, "forbidden")
  refuse_if(member != climb.author and not @changed(climb).is_empty(), "needs_author")
  refuse_if(is_late, "stale")
  "ok {@choose(number, holds, holds)}"
}

// Takes the step on the model, and returns the reply that it should get.
fn Model.apply(edit self, step: Step) -> Text {
  match step {
    :at_once(on_wall) => @change_wall(on_wall)
    :plan(on_wall) => @change_plan(on_wall)
    :discard => {
      @planned_wall = @wall
      "ok"
    }
    :set(author, first, count) => {
      holds = @pick(first, count)
      refuse_if(holds.size < 2, "bad")
      @climbs.push(ModelClimb { author })
      _ = @choose(@climbs.size, holds, holds)
      "ok {@climbs.size}"
    }
    :invite(member, number, editor) => {
      refuse_if(member != @climb(number).author, "forbidden")
      if editor != member { @climbs[number - 1].editor = editor }
      "ok"
    }
    :uninvite(member, number, editor) => {
      refuse_if(member != @climb(number).author, "forbidden")
      if editor != member { @climbs[number - 1].editor = none }
      "ok"
    }
    :revise(member, number, is_late, first, count) =>
      @revise(member, number, is_late, @pick(first, count))
    :keep(member, number) => @revise(member, number, false, @still_on_wall(number))
    :accept(member, number, is_late, out, into) => {
      refuse_if(@seen(number, is_late) == 0, "bad")
      _ = @hold(into)
      climb = @climb(number)
      refuse_if(member != climb.author, "forbidden")
      refuse_if(is_late, "stale")
      refuse_if(not @changed(climb).has(out), "unchanged")
      refuse_if(climb.holds.has(into), "repeated")
      "ok {@choose(number, climb.holds.map(id => if id == out { into } else { id }), [into])}"
    }
    :climbed(member, number, is_late) => {
      version = @seen(number, is_late)
      refuse_if(version == 0, "bad")
      refuse_if(number > @climbs.size, "no_climb")
      layout = @climbs[number - 1].history[version - 1]
      refuse_if(layout.lines()[0].ends_with("gone") or layout.ends_with("gone"), "broken")
      @ascents.add((number, version, member))
      "ok"
    }
    :retire(member, number) => {
      author = @climb(number).author
      refuse_if(member is not none and member != author, "forbidden")
      @climbs[number - 1].is_retired = true
      "ok"
    }
  }
}

fn Model.take_step(edit self, step: Step) {
  (sender, request) = @request(step)
  plan = @plan()
  expected = @apply(step) catch refusal { "err {refusal.word}" }
  if @plan() != plan { @plan_changes += 1 }
  expect send(sender, request) == expected
}

// Sets up the same wall and climbs on the server and in a model.
fn open_gym() -> Model {
  var model = Model {}
  for y in 1..=5 { model.take_step(:at_once(:place(:jug, 0, y, 0))) }
  for i, author in Member.all {
    _ = join(author.name)
    model.take_step(:set(author, i + 1, 3))
  }

  model
}

// ## What readers see

// A tablet, which has the latest line that it was pushed about each hold and climb. A choosy one
// asks for just the climbs that are within reach.
data Viewer { name: Text, span: Int, is_choosy: Bool, list: Map<Text, Text> = Map() }

fn Viewer.watching(name: Str, span: Int, is_choosy: Bool = false) -> Viewer {
  var viewer = Viewer { name, span, is_choosy }
  _ = join(name)
  request: Text = if is_choosy { "watch {span} reachable" } else { "watch {span}" }
  viewer.read(send(name, request).trim_prefix("ok\n"))
  viewer
}

fn is_out_of_reach(line: Str) -> Bool { line.contains(" too_far ") or line.contains(" broken ") }

fn Viewer.read(edit self, pushed: Str) {
  expect pushed == "" or pushed.ends_with("* synced")
  for line in pushed.lines() {
    expect not (@is_choosy and is_out_of_reach(line))
    match line.words().list() {
      ["*", "climb", id, "gone"] if @is_choosy => expect @list.swap_remove("climb {id}") is not none
      ["*", kind, id, "gone"] => @list.swap_remove("{kind} {id}")
      ["*", kind, id, ..] => @list["{kind} {id}"] = line.trim_prefix("* ")
      else => expect line == "* synced"
    }
  }
}

fn Model.expect_list(self, edit viewer: Viewer) {
  holds = @wall.keys().sorted().map(id => @hold_line(id))
  var climbs = List<Text>()
  for i, climb in @climbs {
    if not climb.is_retired { climbs.push(@climb_line(i + 1, viewer.span)) }
  }

  within_reach = climbs.filter(line => not is_out_of_reach(line))
  wanted = if viewer.is_choosy { within_reach } else { climbs }

  viewer.read(receive(viewer.name))
  expect viewer.list.values().sorted() == (holds + wanted).sorted()
  expect send("sam", "holds") == listing(holds)
  expect send("sam", "list {viewer.span}") == listing(climbs)
  expect send("sam", "list {viewer.span} reachable") == listing(within_reach)
}

fn Model.expect_suggestions(self) {
  for number in 1..=@climbs.size {
    expected = @suggestions(number) catch refusal { "err {refusal.word}" }
    expect send("sam", "suggest {number}") == expected
  }
}

fn Model.expect_history(self, number: Int) {
  climb = @climbs[number - 1]
  for i, layout in climb.history {
    heading: Text = "version {number} {i + 1} author={climb.author.name} title=t{number}"
    expect send("sam", "show {number} {i + 1}")
      == listing([heading] + layout.lines().map(line => line + ""))
  }

  expect send("sam", "show {number} {climb.history.size + 1}") == "err no_version"

  ascents = send("sam", "ascents {number}").lines()[1..].map(line => line.cut_last(' ').0 + "")
  expected = @ascents.filter_map(((id, version, member)) => {
    if id == number { some("ascent {id} {version} {member.name}") } else { none }
  })

  expect ascents.sorted() == expected.sorted()
}

test "the server agrees with a plain model" (rounds: List<Round>) with scenarios {
  set_time_limit(120s)
  with_server(() => {
    var model = open_gym()
    var viewers = [
      Viewer.watching("short", cell_size),
      Viewer.watching("tall", 3 * cell_size),
      Viewer.watching("choosy", 2 * cell_size, is_choosy: true),
    ]
    for round in rounds {
      model.take_step(round.step)
      model.expect_preview()
      model.expect_suggestions()
      if round.suggestion is some((number, choice)) { model.take_suggestion(number, choice) }
      for edit viewer in viewers { model.expect_list(edit viewer) }
    }

    var latecomer = Viewer.watching("late", 2 * cell_size)
    model.expect_list(edit latecomer)
    var choosy_latecomer = Viewer.watching("late_choosy", cell_size, is_choosy: true)
    model.expect_list(edit choosy_latecomer)
    for number in 1..=model.climbs.size { model.expect_history(number) }
  })
}

// Staff plan and preview, the gym goes on, and then they commit. An author may then mend a climb.
data Reset { planned: [WallStep; 3], meanwhile: [Step?; 3], suggestion: (ClimbNumber, Cell)? }

test "resets agree with the plain model" (resets: List<Reset>) with scenarios {
  set_time_limit(120s)
  with_server(() => {
    var model = open_gym(), viewer = Viewer.watching("viewer", 2 * cell_size)
    var choosy = Viewer.watching("choosy", 2 * cell_size, is_choosy: true)
    for reset in resets {
      for step in reset.planned { model.take_step(:plan(step)) }
      model.expect_preview()
      (mark, previewed) = (preview().0, copy model)

      for step in reset.meanwhile.filter_map(each => each) { model.take_step(step) }
      model.commit(mark, previewed)
      model.expect_preview()
      if reset.suggestion is some((number, choice)) { model.take_suggestion(number, choice) }
      model.expect_list(edit viewer)
      model.expect_list(edit choosy)
    }

    for number in 1..=model.climbs.size { model.expect_history(number) }
  })
}

test "plain commands on planned holds agree with the plain model" (
  planned: [WallStep; 8],
  plain: [WallStep; 8],
) with scenarios {
  set_time_limit(120s)
  with_server(() => {
    var model = open_gym()
    model.take_step(:at_once(:remove(2)))
    for step in planned { model.take_step(:plan(step)) }
    for step in plain {
      model.take_step(:at_once(step))
      model.expect_preview()
    }
  })
}
