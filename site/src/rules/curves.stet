// Lines on the map, as lists of places.
import ./geometry { Point, distance, heading, whole_meters }

// A curve begins at most this many meters before its corner.
const widest_curve = 50.0
const pieces_in_a_curve = 8

// The same line, with a curve in place of each corner.
pub fn rounded(corners: [Point]) -> List<Point> {
  require corners.size >= 2

  var line: List<Point> = [corners[0]]
  for i in 1..corners.size - 1 {
    (before, corner, after) = (corners[i - 1], corners[i], corners[i + 1])
    cut = min(widest_curve, min(distance(before, corner), distance(corner, after)) / 2.0)
    entry = corner + heading(corner, before) * cut
    exit = corner + heading(corner, after) * cut
    for piece in 0..=pieces_in_a_curve {
      share = F64(piece) / F64(pieces_in_a_curve)
      line.push(entry.mix(corner, share).mix(corner.mix(exit, share), share))
    }
  }

  line.push(corners[corners.size - 1])
  line
}

// Steps along a line as a pair of dividers would, so each place is `pace` meters straight from the
// one before. The last step takes what's left, which is from 1 m up to a meter more than a pace.
pub fn paced(line: [Point], pace: F64) -> List<Point> {
  require line.size >= 2

  var at = line[0]
  var places: List<Point> = [at]
  for i in 1..line.size {
    while distance(at, line[i]) >= pace {
      at = step_onto(line[i - 1], line[i], at, pace)
      places.push(at)
    }
  }

  end = line[line.size - 1]
  if places.size > 1 and whole_meters(at, end) == 0 { _ = places.pop() }
  places.push(end)
  places
}

// The place between `from` and `to` that's a pace ahead of `at`.
fn step_onto(from: Point, to: Point, at: Point, pace: F64) -> Point {
  ahead = heading(from, to)
  aside = ahead.cross(at - from)
  along = ahead.dot(at - from) + max(pace * pace - aside * aside, 0.0).sqrt()

  // Where two curves meet, the piece between them may be too short to have a true heading.
  from + ahead * min(along, distance(from, to))
}
