// Places on the map, in meters east and south of its top left corner.
import vectors

pub const map_width = 1000
pub const map_height = 580

pub type Point = vectors.Vec2<F64>

pub fn point(x: F64, y: F64) -> Point { vectors.vec2(x, y) }

pub fn distance(from: Point, to: Point) -> F64 { (to - from).length() }

// A distance rounded down. One that falls short of a whole meter only by a rounding error counts.
pub fn whole_meters(from: Point, to: Point) -> Int {
  (distance(from, to) + 1e-7).floor().to_int_clamped()
}

// A step of one meter from one place toward another.
pub fn heading(from: Point, to: Point) -> Point { (to - from).normalize_or_zero() }

// A step of one meter, at this many degrees clockwise from east.
pub fn step_at(degrees: F64) -> Point {
  angle = degrees.to_radians()
  point(angle.cos(), angle.sin())
}

// How far a place is from the straight line between two others.
pub fn distance_to_line(at: Point, from: Point, to: Point) -> F64 {
  ahead = heading(from, to)
  along = min(max((at - from).dot(ahead), 0.0), distance(from, to))
  distance(at, from + ahead * along)
}

// The angle between two directions, left or right, to the nearest degree. A half goes upward, even
// if it falls short by a rounding error.
pub fn degrees_turned(from: Point, to: Point) -> Int {
  (from.cross(to).atan2(from.dot(to)).abs().to_degrees() + 0.5 + 1e-9).floor().to_int_clamped()
}
