// Lines on the map, as lists of places.
import ./geometry { Point, distance, heading }

// A curve begins at most this many meters before its corner.
const widest_curve = 50.0
const pieces_in_a_curve = 8

// The same line, with a curve in place of each corner.
pub fn rounded(corners: [Point]) -> List<Point> {
  require corners.size >= 2

  var line: List<Point> = [corners[0]]
  for i in 1..corners.size - 1 {
    (before, corner, after) = (corners[i - 1], corners[i], corners[i + 1])
    cut = min(widest_curve, min(distance(before, corner), distance(corner, after)) / 2.0)
    entry = corner + heading(corner, before) * cut
    exit = corner + heading(corner, after) * cut
    for piece in 0..=pieces_in_a_curve {
      share = F64(piece) / F64(pieces_in_a_curve)
      line.push(entry.mix(corner, share).mix(corner.mix(exit, share), share))
    }
  }

  line.push(corners[corners.size - 1])
  line
}

pub fn length_of(line: [Point]) -> F64 {
  var length = 0.0
  for i in 1..line.size { length += distance(line[i - 1], line[i]) }
  length
}

// The place that's so many meters along a line, or its end if the line is shorter than that.
pub fn place_along(line: [Point], meters: F64) -> Point {
  require line.size >= 1

  var left = meters
  for i in 1..line.size {
    piece = distance(line[i - 1], line[i])
    if left < piece { return line[i - 1].mix(line[i], left / piece) }
    left -= piece
  }

  line[line.size - 1]
}
