// Finds where a line runs into itself.
import ./geometry { Point, distance_to_line }
import ./track { Section, Span, longest_span, reach_of_two_spans }

// Two tracks have to be this many meters apart.
const clearance = 6.0

// Two legs that meet at a switch have this many meters, between them, in which to draw apart.
const parting_length = 200

// Spans that have no more than this much leg between their starts are neighbors on one track.
const neighborhood = 2 * longest_span

// `chainage` is how many meters of leg come before the span.
data Piece { span: Span, chainage: Int }

pub fn find_collision(spans: [Span]) -> Point? {
  var pieces = List<Piece>()
  var chainage = 0
  for span in spans {
    pieces.push(Piece { span, chainage })
    if span.section is :leg(_) { chainage += span.length }
  }

  // In order from west to east, each piece need only be compared with the next few.
  window = reach_of_two_spans + clearance
  pieces.sort_with((a, b) => a.span.from.at.x < b.span.from.at.x)
  for i, piece in pieces {
    for other in pieces[i + 1..] {
      offset = other.span.from.at - piece.span.from.at
      if offset.x > window { break }
      if offset.y.abs() <= window and collide(piece, other) { return piece.span.from.at }
    }
  }

  none
}

fn collide(a: Piece, b: Piece) -> Bool {
  if not (ends_near(a.span, b.span) or ends_near(b.span, a.span)) { return false }

  apart = (a.chainage - b.chainage).abs()
  match (a.span.section, b.span.section) {
    (:leg(first), :leg(second)) if (first - second).abs() == 1 => apart > parting_length
      or if first < second { cross(a.span, b.span) } else { cross(b.span, a.span) }
    (first, second) => apart > neighborhood or not run_together(first, second)
  }
}

fn ends_near(a: Span, b: Span) -> Bool {
  [a.from.at, a.to.at].any(end => distance_to_line(end, b.from.at, b.to.at) < clearance)
}

fn run_together(a: Section, b: Section) -> Bool {
  match (a, b) {
    (:leg(leg), :stub(stub)) | (:stub(stub), :leg(leg)) => stub <= leg <= stub + 1
    else => a == b
  }
}

// Each leg is followed away from the switch, since they may leave it as one track and then part.
fn cross(arriving: Span, leaving: Span) -> Bool {
  reaches(arriving.to.at, arriving.from.at, leaving)
    and reaches(leaving.from.at, leaving.to.at, arriving)
}

// Whether a step starts to one side of a span's line, and ends on it or beyond it.
fn reaches(from: Point, to: Point, span: Span) -> Bool {
  rounding = 1e-6
  along = span.to.at - span.from.at
  (before, after) = (along.cross(from - span.from.at), along.cross(to - span.from.at))
  before.abs() > rounding and after * before.sign() <= rounding
}
