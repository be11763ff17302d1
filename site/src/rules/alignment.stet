// Turns a plan's pegs into track on the map: a curve at each gentle turn, and a zigzag at each
// sharp one.
import ./curves
import ./geometry { Point, heading, map_height, map_width }
import ./plan { Plan }
import ./terrain { Terrain }
import ./track { Post, Section, Span, StubLength, longest_span, longest_stub, shortest_stub }

// A train can follow a turn of up to this many degrees. At a sharper one, it has to reverse.
pub const sharpest_turn = 60.0

// Both legs meet a dead end in line with it, for about this many meters.
const switch_lead = 12.0

// A dead end, which begins at a switch on the peg with this index.
pub data Stub { peg: Int, switch: Point, direction: Point, length: StubLength }

pub fn Stub.buffer(self) -> Point { @switch + @direction * F64(@length) }

// The allowed length that's nearest to the one that's wanted. A dead end stops at the map's edge.
pub fn Stub.length_near(self, wanted: Int) -> StubLength {
  for length in reverse shortest_stub..=wanted.clamp(shortest_stub, longest_stub) {
    end = @switch + @direction * F64(length)
    if 0.0 <= end.x <= F64(map_width) and 0.0 <= end.y <= F64(map_height) { return length }
  }

  shortest_stub
}

pub fn stubs_of(plan: Plan) -> List<Stub> {
  corners = plan.corners()
  var stubs = List<Stub>()
  for i in 1..corners.size - 1 {
    arriving = heading(corners[i - 1], corners[i])
    leaving = heading(corners[i], corners[i + 1])
    if arriving.dot(leaving) >= sharpest_turn.to_radians().cos() { continue }

    // The dead end points away from both legs equally, like the stem of a Y.
    direction = (arriving - leaving).normalize_or_zero()
    stub = Stub { peg: i - 1, switch: corners[i], direction, length: plan.pegs[i - 1].stub }
    stubs.push(Stub { ..stub, length: stub.length_near(stub.length) })
  }

  stubs
}

// All the track, in the order in which a train first runs over it.
pub fn spans_of(plan: Plan) -> List<Span> {
  if plan.is_blank() { return [] }

  terrain = plan.mountain.terrain()
  corners = plan.corners()
  stubs = stubs_of(plan)
  var spans = List<Span>()
  var leg: List<Point> = [corners[0]]
  var next_corner = 1
  for i, stub in stubs {
    lead = stub.switch - stub.direction * switch_lead
    leg.extend(corners[next_corner..=stub.peg])
    leg.extend([lead, stub.switch])
    spans.append(measure_leg(:leg(i + 1), leg, terrain))
    spans.append(measure_stub(:stub(i + 1), stub, terrain))
    leg = [stub.switch, lead]
    next_corner = stub.peg + 2
  }

  leg.extend(corners[next_corner..])
  spans + measure_leg(:leg(stubs.size + 1), leg, terrain)
}

// A span is measured straight from post to post, which on a curve is less than the way round.
fn measure_leg(section: Section, corners: [Point], terrain: Terrain) -> List<Span> {
  posts = curves.paced(curves.rounded(corners), F64(longest_span)).map(at => post_at(at, terrain))
  List.filled_by(posts.size - 1, i => Span(section, posts[i], posts[i + 1]))
}

fn measure_stub(section: Section, stub: Stub, terrain: Terrain) -> List<Span> {
  var spans = List<Span>()
  var from = post_at(stub.switch, terrain)
  for start in 0..stub.length by longest_span {
    end = min(start + longest_span, stub.length)
    to = post_at(stub.switch + stub.direction * F64(end), terrain)
    spans.push(Span(section, from, to))
    from = to
  }

  spans
}

fn post_at(at: Point, terrain: Terrain) -> Post { Post { at, ground: terrain.ground(at) } }
