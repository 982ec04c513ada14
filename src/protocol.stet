// Parses a line into a request. README.md lists the commands.
import unicode
import ./climb { ClimbId, NewTitle, Version }
import ./people { Name }
import ./rejection { Rejection }
import ./route { Filter }
import ./wall { Angle, Coordinate, Hold, HoldId, Kind, Point, Span }

pub type SignIn = staff(token: Text) | member(name: Name, token: Text)

// `suggest` only reads, but it isn't a Query. Those are answered while the state is held, and its
// search is too long for that, so it runs on a copy of what it needs (see reading.stet).
pub type Request =
  | query(Query)
  | suggest(ClimbId)
  | command(Command)
  | watch(Span, Filter)
  | unwatch

pub type Query =
  | holds
  | list(span: Span, filter: Filter, after: ClimbId?)
  | chain(climb: ClimbId, span: Span)
  | show(climb: ClimbId, version: Version)
  | ascents(climb: ClimbId, after: (Version, Name)?)
  | preview

pub type Command = staff(StaffCommand) | member(MemberCommand) | retire(climb: ClimbId)

pub type MemberCommand =
  | set(holds: List<HoldId>, title: NewTitle)
  | invite(climb: ClimbId, editor: Name)
  | uninvite(climb: ClimbId, editor: Name)
  | revise(climb: ClimbId, seen: Version, holds: List<HoldId>)
  | accept(climb: ClimbId, seen: Version, replaced: HoldId, substitute: HoldId, as_seen: Hold)
  | climbed(climb: ClimbId, version: Version)

pub type StaffCommand =
  | enroll(name: Name)
  | reissue(name: Name)
  | revoke(name: Name)
  | at_once(WallCommand)
  | plan(WallCommand)
  | discard
  | commit(mark: Text)

pub type WallCommand =
  | place(hold: Hold)
  | move(hold: HoldId, to: Point)
  | turn(hold: HoldId, to: Angle)
  | remove(hold: HoldId)
  | restore(hold: HoldId)

// Parses a connection's first line.
pub fn parse_sign_in(line: [u8]) -> SignIn? {
  match (try line.utf8()).words().list() {
    ["staff", token] => :staff(token)
    ["member", name, token] => :member(try Name.of(name), token)
    else => none
  }
}

pub fn parse(line: [u8]) -> Request {
  text = line.utf8() else fail Rejection.unknown
  var words = Words { rest: text }
  request: Request = match words.next() else "" {
    "watch" => :watch(words.span(), words.filter())
    "unwatch" => :unwatch
    "holds" => :query(:holds)
    "list" => {
      (span, filter) = (words.span(), words.filter())
      :query(:list(span, filter, if words.is_empty() { none } else { words.climb_id() }))
    }
    "chain" => :query(:chain(words.climb_id(), words.span()))
    "suggest" => :suggest(words.climb_id())
    "show" => :query(:show(words.climb_id(), words.version()))
    "ascents" => {
      climb = words.climb_id()
      :query(:ascents(climb, if words.is_empty() { none } else { (words.version(), words.name()) }))
    }
    "preview" => :query(:preview)
    verb => :command(parse_command(verb, edit words))
  }

  if not words.is_empty() { fail Rejection.bad }
  request
}

fn parse_command(verb: Str, edit words: Words) -> Command {
  match verb {
    "set" => :member(:set(words.hold_ids(), words.title()))
    "invite" => :member(:invite(words.climb_id(), words.name()))
    "uninvite" => :member(:uninvite(words.climb_id(), words.name()))
    "edit" => :member(:revise(words.climb_id(), words.version(), words.hold_ids()))
    "accept" => :member(
      :accept(words.climb_id(), words.version(), words.hold_id(), words.hold_id(), words.hold())
    )
    "climbed" => :member(:climbed(words.climb_id(), words.version()))
    "enroll" => :staff(:enroll(words.name()))
    "reissue" => :staff(:reissue(words.name()))
    "revoke" => :staff(:revoke(words.name()))
    "plan" => {
      planned = words.word()
      :staff(:plan(parse_wall_command(planned, edit words) else fail Rejection.bad))
    }
    "discard" => :staff(:discard)
    "commit" => :staff(:commit(words.word()))
    "retire" => :retire(words.climb_id())
    else => :staff(:at_once(parse_wall_command(verb, edit words) else fail Rejection.unknown))
  }
}

fn parse_wall_command(verb: Str, edit words: Words) -> WallCommand? {
  match verb {
    "place" => :place(words.hold())
    "move" => :move(words.hold_id(), words.point())
    "turn" => :turn(words.hold_id(), words.angle())
    "remove" => :remove(words.hold_id())
    "restore" => :restore(words.hold_id())
    else => none
  }
}

// The part of a line that hasn't been parsed yet. Each method takes its value from the front.
type Words { rest: Text }

fn Words.is_empty(self) -> Bool { @rest.is_blank() }

fn Words.next(edit self) -> Text? {
  if @is_empty() { return none }
  (first, rest) = @rest.trim_start().cut(' ')
  word: Text = first
  @rest = rest else ""
  word
}

fn Words.word(edit self) -> Text { @next() else fail Rejection.bad }

fn Words.number(edit self) -> Int { parse_number(@word()) }

fn Words.climb_id(edit self) -> ClimbId { ClimbId(@number()) }

fn Words.version(edit self) -> Version { Version.of(@number()) else fail Rejection.bad }

fn Words.hold_id(edit self) -> HoldId { HoldId(@number()) }

fn Words.hold_ids(edit self) -> List<HoldId> {
  word = @word()
  word.split(',').list().map(id => HoldId(parse_number(id)))
}

fn Words.span(edit self) -> Span { Span.of(@number()) else fail Rejection.bad }

// This word may be left out. Any other stays where it is.
fn Words.filter(edit self) -> Filter {
  var ahead = copy self
  if ahead.next() != "reachable" { return :everything }
  @rest = ahead.rest
  :reachable
}

fn Words.name(edit self) -> Name { Name.of(@word()) else fail Rejection.bad }

fn Words.coordinate(edit self) -> Coordinate { Coordinate.of(@number()) else fail Rejection.bad }

fn Words.point(edit self) -> Point { Point { x: @coordinate(), y: @coordinate() } }

fn Words.angle(edit self) -> Angle { Angle.of(@number()) else fail Rejection.bad }

fn Words.hold(edit self) -> Hold {
  kind = Kind.from_name(@word()) else fail Rejection.bad
  Hold { kind, point: @point(), angle: @angle() }
}

// A title is the rest of the line.
fn Words.title(edit self) -> NewTitle {
  rest = replace(edit @rest, "")
  NewTitle.of(unicode.trim(rest)) else fail Rejection.bad
}

fn parse_number(word: Str) -> Int { word.parse_digits(10) else fail Rejection.bad }
