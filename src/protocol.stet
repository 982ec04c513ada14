// Parses a line into a request. README.md lists the commands.
import ./rejection { Rejection }
import ./wall { Angle, Coordinate, Hold, Kind, Point }

pub type Request = query(Query) | staff(StaffCommand)

pub type Query = holds

pub type StaffCommand = place(hold: Hold)

pub fn parse(line: [u8]) -> Request {
  text = line.utf8() else fail Rejection.unknown
  var words = Words { rest: text }
  request: Request = match words.next() else "" {
    "holds" => :query(:holds)
    "place" => :staff(:place(words.hold()))
    else => fail Rejection.unknown
  }

  if not words.is_empty() { fail Rejection.bad }
  request
}

// The part of a line that hasn't been parsed yet. Each method takes its value from the front.
type Words { rest: Text }

fn Words.is_empty(self) -> Bool { @rest.is_blank() }

fn Words.next(edit self) -> Text? {
  if @is_empty() { return none }
  (first, rest) = @rest.trim_start().cut(' ')
  word: Text = first
  @rest = rest else ""
  word
}

fn Words.word(edit self) -> Text { @next() else fail Rejection.bad }

fn Words.number(edit self) -> Int { @word().parse_digits(10) else fail Rejection.bad }

fn Words.coordinate(edit self) -> Coordinate { Coordinate.of(@number()) else fail Rejection.bad }

fn Words.point(edit self) -> Point { Point { x: @coordinate(), y: @coordinate() } }

fn Words.angle(edit self) -> Angle { Angle.of(@number()) else fail Rejection.bad }

fn Words.hold(edit self) -> Hold {
  kind = Kind.from_name(@word()) else fail Rejection.bad
  Hold { kind, point: @point(), angle: @angle() }
}
