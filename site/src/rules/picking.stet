// What someone means by pointing at a place on the map.
import ./alignment { Stub, stubs_of }
import ./geometry { Point, distance, distance_to_line, map_height, map_width, point }
import ./plan { Plan }

// `track` has the index that a peg would get if it were put in there.
pub type Target = peg(Int) | buffer(Stub) | mine | track(Int) | ground

const mine_radius = 30.0

// `radius` is how many meters the pointer may miss by.
pub fn target_at(plan: Plan, at: Point, radius: F64) -> Target {
  var nearest: Target? = none
  var gap = radius
  for (handle, place) in handles(plan) {
    if distance(at, place) <= gap { (nearest, gap) = (handle, distance(at, place)) }
  }

  if nearest is some(handle) { return handle }
  if is_at_mine(plan, at) { return :mine }

  corners = plan.corners()
  for i in 1..corners.size {
    miss = distance_to_line(at, corners[i - 1], corners[i])
    if miss <= min(gap, radius * 0.6) { (nearest, gap) = (:track(i - 1), miss) }
  }

  nearest else :ground
}

pub fn is_at_mine(plan: Plan, at: Point) -> Bool {
  distance(at, plan.mountain.mine()) <= mine_radius
}

fn handles(plan: Plan) -> List<(Target, Point)> {
  var found = stubs_of(plan).map(stub => (Target.buffer(stub), handle_of(stub)))
  for i, peg in plan.pegs { found.push((:peg(i), peg.place())) }
  found
}

// A dead end's handle sits just past its buffer stop, so that it doesn't hide the train, unless
// that would put it off the map.
pub fn handle_of(stub: Stub) -> Point {
  at = stub.buffer() + stub.direction * 6.0
  point(at.x.clamp(8.0, F64(map_width) - 8.0), at.y.clamp(8.0, F64(map_height) - 8.0))
}
