// A surveyor's grade lines, which show where track could go on from the railhead at the posted
// gradient with hardly any digging.
import ./geometry { Point, point, step_at }
import ./plan { peg_near }
import ./survey { Survey }
import ./terrain { Terrain }

const step = 10.0
const most_steps = 75

// Aiming further ahead than one step keeps a guide from wobbling.
const look_ahead = 25.0

// A guide has a gap wherever its rails would be more than this many meters off the ground.
const tolerance = 2.0

// One guide sets off east, and the other west.
pub fn guides_for(line: Survey) -> List<List<Point>> {
  if line.plan.is_joined { return [] }
  [trace_guide(line, point(1.0, 0.0)), trace_guide(line, point(-1.0, 0.0))]
}

fn trace_guide(line: Survey, bearing: Point) -> List<Point> {
  land = line.plan.mountain.terrain()
  slope = F64(line.plan.gradient) / 1000.0
  var at = line.plan.railhead(), heading = bearing
  var altitude = F64(line.rails.end_height()) / 1000.0
  var guide: List<Point> = [at]
  for _ in 0..most_steps {
    heading = steer(land, at, heading, bearing, altitude + slope * look_ahead)
    at += heading * step
    altitude += slope * step
    is_off_the_map = geometry.distance(at, peg_near(at).place()) > 1.0
    if is_off_the_map or altitude * 1000.0 > F64(line.mine_height) { break }
    if land.altitude(at).is_near(altitude, tolerance) { guide.push(at) }
  }

  guide
}

// The gentle turn that leads most nearly to ground at the altitude that's wanted. It keeps within
// 60 degrees of its bearing, so it crosses a gorge rather than getting lost in it.
fn steer(land: Terrain, at: Point, heading: Point, bearing: Point, wanted: F64) -> Point {
  var best = heading, least_miss = F64.infinity()
  for degrees in -24..=24 by 3 {
    turned = heading.rotate(step_at(F64(degrees)))
    if turned.dot(bearing) < 0.5 { continue }
    miss = (land.altitude(at + turned * look_ahead) - wanted).abs()
    if miss < least_miss { (best, least_miss) = (turned, miss) }
  }

  best
}
