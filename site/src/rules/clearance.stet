// Finds where a line runs into itself.
import ./geometry { Point, distance_to_line }
import ./track { Section, Span, longest_span }

// Two tracks have to be this many meters apart.
const clearance = 6.0

// Tracks that meet at a switch have this many meters of leg, between them, in which to draw apart.
const parting_length = 200

// `chainage` is how many meters of leg come before the span.
data Piece { span: Span, chainage: Int }

pub fn find_collision(spans: [Span]) -> Point? {
  var pieces = List<Piece>()
  var chainage = 0
  for span in spans {
    pieces.push(Piece { span, chainage })
    if span.section is :leg(_) { chainage += span.length }
  }

  // In order from west to east, each piece need only be compared with the next few.
  window = 2.0 * F64(longest_span + 1) + clearance
  pieces.sort_with((a, b) => a.span.from.at.x < b.span.from.at.x)
  for i, piece in pieces {
    for other in pieces[i + 1..] {
      offset = other.span.from.at - piece.span.from.at
      if offset.x > window { break }
      if offset.y.abs() <= window and collide(piece, other) { return piece.span.from.at }
    }
  }

  none
}

fn collide(a: Piece, b: Piece) -> Bool {
  if not (ends_near(a.span, b.span) or ends_near(b.span, a.span)) { return false }
  if (a.chainage - b.chainage).abs() > parting_length { return true }
  if a.span.section == b.span.section { return false }
  if not share_a_switch(a.span.section, b.span.section) { return true }
  straddles(a.span, b.span) and straddles(b.span, a.span)
}

fn ends_near(a: Span, b: Span) -> Bool {
  [a.from.at, a.to.at].any(end => distance_to_line(end, b.from.at, b.to.at) < clearance)
}

fn share_a_switch(a: Section, b: Section) -> Bool {
  match (a, b) {
    (:leg(first), :leg(second)) => (first - second).abs() == 1
    (:leg(leg), :stub(stub)) | (:stub(stub), :leg(leg)) => stub <= leg <= stub + 1
    (:stub(_), :stub(_)) => false
  }
}

// Whether a's ends are on opposite sides of b, by more than rounding could explain.
fn straddles(a: Span, b: Span) -> Bool {
  along = b.to.at - b.from.at
  along.cross(a.from.at - b.from.at) * along.cross(a.to.at - b.from.at) < -1e-6
}
