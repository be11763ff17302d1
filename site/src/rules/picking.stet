// What someone means by pointing at a place on the map. It goes by the track that's laid, which
// leaves the straight lines between the pegs at each curve and switch.
import ./alignment { Stub }
import ./geometry { Point, distance, distance_to_line, map_height, map_width, point }
import ./plan { Plan }
import ./survey { Survey }
import ./track { Span }

// `track` has the index that a peg would get if it were put in there. All of a dead end's track
// counts as its `buffer`.
pub type Target = peg(Int) | buffer(Stub) | mine | track(Int) | ground

// Things are drawn in meters, so on a zoomed map they reach further than a pointer may miss by.
const handle_radius = 11.0
const track_radius = 3.0
const mine_radius = 30.0

// `radius` is how many meters the pointer may miss by.
pub fn target_at(line: Survey, at: Point, radius: F64) -> Target {
  var nearest: Target? = none
  var gap = max(radius, handle_radius)
  for (handle, place) in handles(line) {
    if distance(at, place) <= gap { (nearest, gap) = (handle, distance(at, place)) }
  }

  if nearest is some(handle) { return handle }
  if is_at_mine(line.plan, at) { return :mine }

  span = span_near(line.rails.spans, at, max(radius * 0.6, track_radius)) else return :ground
  match span.section {
    :leg(number) => :track(place_for_peg(line, number, at))
    :stub(number) => :buffer(line.stubs[number - 1])
  }
}

// Its headframe stands to the north of the place where the line ends.
pub fn is_at_mine(plan: Plan, at: Point) -> Bool {
  mine = plan.mountain.mine()
  distance_to_line(at, mine, mine - point(0.0, 16.0)) <= mine_radius
}

fn span_near(spans: [Span], at: Point, radius: F64) -> Span? {
  var nearest: Span? = none
  var gap = radius
  for span in spans {
    miss = distance_to_line(at, span.from.at, span.to.at)
    if miss <= gap { (nearest, gap) = (span, miss) }
  }

  nearest
}

// The index for a peg that bends this leg at this place.
fn place_for_peg(line: Survey, leg: Int, at: Point) -> Int {
  corners = line.plan.corners()
  first = if leg == 1 { 0 } else { line.stubs[leg - 2].peg + 1 }
  last = line.stubs.get(leg - 1)?.peg else (corners.size - 2)
  var nearest = first, gap = F64.infinity()
  for peg in first..=last {
    miss = distance_to_line(at, corners[peg], corners[peg + 1])
    if miss < gap { (nearest, gap) = (peg, miss) }
  }

  nearest
}

fn handles(line: Survey) -> List<(Target, Point)> {
  var found = line.stubs.map(stub => (Target.buffer(stub), handle_of(stub)))
  for i, peg in line.plan.pegs { found.push((:peg(i), peg.place())) }
  found
}

// A dead end's handle sits just past its buffer stop, so that it doesn't hide the train, unless
// that would put it off the map.
pub fn handle_of(stub: Stub) -> Point {
  at = stub.buffer() + stub.direction * 6.0
  point(at.x.clamp(8.0, F64(map_width) - 8.0), at.y.clamp(8.0, F64(map_height) - 8.0))
}
