// Turns a plan's pegs into track on the map: a curve at each gentle turn, and a zigzag at each
// sharp one.
import ./curves
import ./geometry { Point, heading, map_height, map_width, whole_meters }
import ./plan { Plan }
import ./terrain { Terrain }
import ./track {
  Post, Section, Span, StubLength, length_in, longest_span, longest_stub, shortest_stub,
}

// A train can follow a turn of up to this many degrees. At a sharper one, it has to reverse.
pub const sharpest_turn = 60.0

// Both legs meet a dead end in line with it, for about this many meters.
const switch_lead = 12.0

// A dead end, which begins at a switch on the peg with this index. Its direction is one meter
// long.
pub data Stub { peg: Int, switch: Point, direction: Point, length: StubLength }
  where 0.0 <= switch.x <= F64(map_width)
    and 0.0 <= switch.y <= F64(map_height)
    and (direction.dot(direction) - 1.0).abs() <= 1e-12

pub fn Stub.buffer(self) -> Point { @place_at(@length) }

fn Stub.place_at(self, meters: Int) -> Point { @switch + @direction * F64(meters) }

// The allowed length that's nearest to the one that's wanted. A dead end stops at the map's edge.
pub fn Stub.length_near(self, wanted: Int) -> StubLength {
  claim result <= max(wanted, shortest_stub)

  for length in reverse shortest_stub..=wanted.clamp(shortest_stub, longest_stub) {
    end = @place_at(length)
    if 0.0 <= end.x <= F64(map_width) and 0.0 <= end.y <= F64(map_height) { return length }
  }

  shortest_stub
}

fn is_sharp_turn(corners: [Point], i: Int) -> Bool {
  arriving = heading(corners[i - 1], corners[i])
  leaving = heading(corners[i], corners[i + 1])
  arriving.dot(leaving) < sharpest_turn.to_radians().cos()
}

// The line reverses at every sharp turn and at no other, and no dead end is longer than was asked.
pub spec fn are_asked_for(stubs: [Stub], plan: Plan) -> Bool {
  corners = plan.corners()
  (every peg in 0..corners.size - 2 {
    is_sharp_turn(corners, peg + 1) == any stub in stubs { stub.peg == peg }
  })
    and every stub in stubs {
      0 <= stub.peg < plan.pegs.size and stub.length <= plan.pegs[stub.peg].stub
    }
}

fn stubs_of(plan: Plan) -> List<Stub> {
  claim are_asked_for(result, plan)

  // Each one is at a corner that has more track after it.
  claim every stub in result {
    0 <= stub.peg < plan.corners().size - 2 and identical(stub.switch, plan.corners()[stub.peg + 1])
  }

  corners = plan.corners()
  var stubs = List<Stub>()
  for i in 1..corners.size - 1 {
    invariant every peg in 0..i - 1 {
      is_sharp_turn(corners, peg + 1) == any stub in stubs { stub.peg == peg }
    }

    invariant every stub in stubs {
      0 <= stub.peg < i - 1
        and stub.peg < plan.pegs.size
        and stub.length <= plan.pegs[stub.peg].stub
    }

    if not is_sharp_turn(corners, i) { continue }

    // The dead end points away from both legs equally, like the stem of a Y.
    arriving = heading(corners[i - 1], corners[i])
    leaving = heading(corners[i], corners[i + 1])
    direction = (arriving - leaving).normalize_or_zero()
    stub = Stub { peg: i - 1, switch: corners[i], direction, length: plan.pegs[i - 1].stub }
    stubs.push(Stub { ..stub, length: stub.length_near(stub.length) })
  }

  stubs
}

// All the track, in the order in which a train first runs over it.
pub type Alignment { pub readonly stubs: List<Stub>, pub readonly spans: List<Span> }
  claim are_laid(@stubs, @spans)
  claim is_unbroken(@stubs, @spans)

// Each dead end has just as much track as its length says, and there's track for no other.
pub spec fn are_laid(stubs: [Stub], spans: [Span]) -> Bool {
  every number: Int {
    length_in(spans, :stub(number))
      == if 1 <= number <= stubs.size { Int(stubs[number - 1].length) } else { 0 }
  }
}

// A train can run from each span to the next. It gets from one leg to another only by a dead end,
// which it enters and leaves at the switch.
pub spec fn is_unbroken(stubs: [Stub], spans: [Span]) -> Bool {
  every i in 1..spans.size { leads_to(spans[i - 1], spans[i], stubs) }
}

spec fn leads_to(span: Span, next: Span, stubs: [Stub]) -> Bool {
  match (span.section, next.section) {
    (:leg(leg), :stub(stub)) =>
      stub == leg and is_switch(span.to, stub, stubs) and is_switch(next.from, stub, stubs)
    (:stub(stub), :leg(leg)) => leg == stub + 1 and is_switch(next.from, stub, stubs)
    else => next.section == span.section and identical(next.from, span.to)
  }
}

spec fn is_switch(post: Post, number: Int, stubs: [Stub]) -> Bool {
  1 <= number <= stubs.size and post.at == stubs[number - 1].switch
}

// The track sets out from the station and ends at the railhead, and each post has the height of the
// mountain where it stands.
pub spec fn follows(plan: Plan, spans: [Span]) -> Bool {
  if plan.is_blank() { return spans.is_empty() }
  spans.size > 0
    and identical(spans[0].from.at, plan.mountain.station())
    and identical(spans[spans.size - 1].to.at, plan.railhead())
    and are_grounded(spans, plan.mountain.terrain())
}

spec fn are_grounded(spans: [Span], terrain: Terrain) -> Bool {
  every span in spans {
    span.from.ground == terrain.ground(span.from.at)
      and span.to.ground == terrain.ground(span.to.at)
  }
}

pub fn Alignment.new(plan: Plan) -> Alignment {
  claim follows(plan, result.spans)
  claim are_asked_for(result.stubs, plan)

  if plan.is_blank() { return Alignment { stubs: [], spans: [] } }

  terrain = plan.mountain.terrain()
  corners = plan.corners()
  stubs = stubs_of(plan)
  var spans = List<Span>()
  var leg: List<Point> = [corners[0]]
  var next_corner = 1
  for i, stub in stubs {
    invariant are_laid(stubs[..i], spans)
    invariant is_unbroken(stubs, spans) and are_grounded(spans, terrain)
    invariant leg.size > 0 and next_corner < corners.size
    invariant if i == 0 {
      spans.is_empty() and identical(leg[0], corners[0])
    } else {
      spans.size > 0
        and identical(spans[0].from.at, corners[0])
        and spans[spans.size - 1].section == :stub(i)
        and identical(leg[0], stubs[i - 1].switch)
    }

    lead = stub.switch - stub.direction * switch_lead
    leg.extend(corners[next_corner..=stub.peg])
    leg.extend([lead, stub.switch])
    spans.append(measure_leg(:leg(i + 1), leg, terrain))
    spans.append(measure_stub(:stub(i + 1), stub, terrain))
    leg = [stub.switch, lead]
    next_corner = stub.peg + 2
  }

  leg.extend(corners[next_corner..])
  spans.append(measure_leg(:leg(stubs.size + 1), leg, terrain))
  Alignment { stubs, spans }
}

spec fn is_one_section(spans: [Span], section: Section, terrain: Terrain) -> Bool {
  spans.size > 0
    and are_grounded(spans, terrain)
    and (every span in spans { span.section == section })
    and every i in 1..spans.size { identical(spans[i].from, spans[i - 1].to) }
}

// A span is measured straight from post to post, which on a curve is less than the way round.
fn measure_leg(section: Section, corners: [Point], terrain: Terrain) -> List<Span> {
  claim is_one_section(result, section, terrain)
  claim identical(result[0].from.at, corners[0])
  claim identical(result[result.size - 1].to.at, corners[corners.size - 1])

  posts = curves.paced(curves.rounded(corners), F64(longest_span)).map(at => post_at(at, terrain))
  List.filled_by(posts.size - 1, i => Span(section, posts[i], posts[i + 1]))
}

fn measure_stub(section: Section, stub: Stub, terrain: Terrain) -> List<Span> {
  claim is_one_section(result, section, terrain)
  claim result[0].from.at == stub.switch
  claim length_in(result, section) == stub.length

  prove stub.place_at(0) == stub.switch
  var spans = List<Span>()
  var from = post_at(stub.place_at(0), terrain), start = 0
  while start < stub.length {
    invariant 0 <= start <= stub.length and length_in(spans, section) == start
    invariant identical(from.at, stub.place_at(start)) and from.ground == terrain.ground(from.at)
    invariant if start == 0 {
      spans.is_empty()
    } else {
      is_one_section(spans, section, terrain)
        and identical(spans[0].from.at, stub.place_at(0))
        and identical(spans[spans.size - 1].to, from)
    }

    end = min(start + longest_span, stub.length)
    to = post_at(stub.place_at(end), terrain)
    proof rounding_loses_no_meter(stub, start, end)
    spans.push(Span(section, from, to))
    (from, start) = (to, end)
  }

  spans
}

// The floats that place two posts in a dead end are never far enough off to change its length.
proof fn rounding_loses_no_meter(stub: Stub, start: Int, end: Int) {
  require 0 <= start < end <= longest_stub, end - start <= longest_span
  claim whole_meters(stub.place_at(start), stub.place_at(end)) == end - start

  spec step = stub.place_at(end) - stub.place_at(start)
  spec meters = F64(end - start)
  prove stub.direction.x.abs() <= 1.001 and stub.direction.y.abs() <= 1.001
  prove (step.x - stub.direction.x * meters).abs() <= 1e-11
  prove (step.y - stub.direction.y * meters).abs() <= 1e-11
  step_is_as_long(step, stub.direction, meters)
}

proof fn step_is_as_long(step: Point, direction: Point, meters: F64) {
  require 1.0 <= meters <= 10.0, direction.x.abs() <= 1.001, direction.y.abs() <= 1.001
  require (direction.dot(direction) - 1.0).abs() <= 1e-12
  require (step.x - direction.x * meters).abs() <= 1e-11
  require (step.y - direction.y * meters).abs() <= 1e-11
  claim (step.length() - meters).abs() <= 1e-8

  prove step.x.abs() <= 11.0 and step.y.abs() <= 11.0
  prove (step.x * step.x - direction.x * direction.x * meters * meters).abs() <= 1e-9
  prove (step.y * step.y - direction.y * direction.y * meters * meters).abs() <= 1e-9
  prove (step.dot(step) - meters * meters).abs() <= 4e-9
}

fn post_at(at: Point, terrain: Terrain) -> Post { Post { at, ground: terrain.ground(at) } }
