// Turns a plan's pegs into track on the map: a curve at each gentle turn, and a zigzag at each
// sharp one.
import ./curves
import ./geometry { Point, heading, map_height, map_width }
import ./plan { Plan }
import ./terrain { Terrain }
import ./track { Post, Section, Span, StubLength, longest_span, longest_stub, shortest_stub }

// A train can follow a turn of up to this many degrees. At a sharper one, it has to reverse.
pub const sharpest_turn = 60.0

// Both legs meet a dead end in line with it, for about this many meters.
const switch_lead = 12.0

// A dead end, which begins at a switch on the peg with this index.
pub data Stub { peg: Int, switch: Point, direction: Point, length: StubLength }

pub fn Stub.buffer(self) -> Point { @switch + @direction * F64(@length) }

// The allowed length that's nearest to the one that's wanted. A dead end stops at the map's edge.
pub fn Stub.length_near(self, wanted: Int) -> StubLength {
  for length in reverse shortest_stub..=wanted.clamp(shortest_stub, longest_stub) {
    end = @switch + @direction * F64(length)
    if 0.0 <= end.x <= F64(map_width) and 0.0 <= end.y <= F64(map_height) { return length }
  }

  shortest_stub
}

pub fn stubs_of(plan: Plan) -> List<Stub> {
  corners = plan.corners()
  var stubs = List<Stub>()
  for i in 1..corners.size - 1 {
    arriving = heading(corners[i - 1], corners[i])
    leaving = heading(corners[i], corners[i + 1])
    if arriving.dot(leaving) >= sharpest_turn.to_radians().cos() { continue }

    // The dead end points away from both legs equally, like the stem of a Y.
    direction = (arriving - leaving).normalize_or_zero()
    stub = Stub { peg: i - 1, switch: corners[i], direction, length: plan.pegs[i - 1].stub }
    stubs.push(Stub { ..stub, length: stub.length_near(stub.length) })
  }

  stubs
}

// All the track, in the order in which a train first runs over it.
pub fn spans_of(plan: Plan) -> List<Span> {
  if plan.is_blank() { return [] }

  terrain = plan.mountain.terrain()
  corners = plan.corners()
  stubs = stubs_of(plan)
  var spans = List<Span>()
  var leg: List<Point> = [corners[0]]
  var next_corner = 1
  for i, stub in stubs {
    lead = stub.switch - stub.direction * switch_lead
    leg.extend(corners[next_corner..=stub.peg])
    leg.extend([lead, stub.switch])
    spans.append(measure_leg(:leg(i + 1), leg, terrain))
    spans.append(measure(:stub(i + 1), [stub.switch, stub.buffer()], stub.length, terrain))
    leg = [stub.switch, lead]
    next_corner = stub.peg + 2
  }

  leg.extend(corners[next_corner..])
  spans + measure_leg(:leg(stubs.size + 1), leg, terrain)
}

// The length is rounded down, so the real slope is never more than the one that's worked out.
fn measure_leg(section: Section, corners: [Point], terrain: Terrain) -> List<Span> {
  line = curves.rounded(corners)
  measure(section, line, curves.length_of(line).floor().to_int_clamped(), terrain)
}

fn measure(section: Section, line: [Point], length: Int, terrain: Terrain) -> List<Span> {
  var spans = List<Span>()
  var from = Post { at: line[0], ground: terrain.ground(line[0]) }
  for start in 0..length by longest_span {
    end = min(start + longest_span, length)
    at = if end == length { line[line.size - 1] } else { curves.place_along(line, F64(end)) }
    to = Post { at, ground: terrain.ground(at) }
    spans.push(Span { section, length: end - start, from, to })
    from = to
  }

  spans
}
