// Water and trees. They're only decoration, and make no difference to a line.
import random
import ../rules/geometry { Point, map_width, point }
import ../rules/terrain { Terrain }

// How far down the map the river is.
fn river_at(x: F64) -> F64 { 562.0 + 7.0 * (x / 61.0).sin() + 4.0 * (x / 27.0).cos() }

pub fn river() -> List<Point> {
  List.filled_by(map_width / 10 + 1, i => point(F64(i * 10), river_at(F64(i * 10))))
}

pub fn streams(land: Terrain) -> List<List<Point>> {
  ravines = land.folds.filter(fold => fold.height < 0.0)
  ravines.map(ravine => flow_from(land, ravine.from.mix(ravine.to, 0.1)))
}

// Water always moves south, and to whichever side is lower.
fn flow_from(land: Terrain, spring: Point) -> List<Point> {
  var at = spring
  var course: List<Point> = [at]
  while at.y < river_at(at.x) {
    fall = land.altitude(at - point(2.0, 0.0)) - land.altitude(at + point(2.0, 0.0))
    at += point((fall * 14.0).clamp(-3.0, 3.0), 3.0)
    course.push(at)
  }

  course
}

// Groves stand along the river.
pub fn trees(land: Terrain) -> List<Point> {
  var chance = random.new(land.seed)
  var found = List<Point>()
  for _ in 0..9 {
    grove = 220.0 + chance.float() * 520.0
    for _ in 0..6 {
      x = grove + chance.float() * 44.0
      found.push(point(x, river_at(x) - 10.0 - chance.float() * 18.0))
    }
  }

  found
}
