// Traces contour lines, by marching squares.
import ../rules/geometry { Point, map_height, map_width, point }

const cell = 8

// The grid overhangs the map, and its rim counts as lower than anything. So every contour is a loop
// that can be filled, and closes out of sight if it has to.
const overhang = 2
const columns = map_width / cell + 2 * overhang + 2
const rows = map_height / cell + 2 * overhang + 2

// A quantity that has been sampled all over the map, row by row.
pub type Grid { values: List<F64> }

pub fn Grid.sample(value_at: fn(Point) -> F64) -> Grid {
  Grid { values: List.filled_by(columns * rows, node => value_at(place_of(node))) }
}

pub fn Grid.lowest(self) -> F64 { @values.min() else panic("a grid is never empty") }
pub fn Grid.highest(self) -> F64 { @values.max() else panic("a grid is never empty") }

// How steeply the quantity rises in a direction, at each node.
pub fn Grid.slopes(self, toward: Point) -> Grid {
  var slopes = List.filled(@values.size, 0.0)
  for node in 0..@values.size {
    if is_on_rim(node) { continue }
    east = @values[node + 1] - @values[node - 1]
    south = @values[node + columns] - @values[node - columns]
    slopes[node] = point(east, south).dot(toward) / F64(2 * cell)
  }

  Grid { values: slopes }
}

fn place_of(node: Int) -> Point {
  point(F64((node % columns - overhang) * cell), F64((node / columns - overhang) * cell))
}

fn is_on_rim(node: Int) -> Bool {
  not (0 < node % columns < columns - 1 and 0 < node / columns < rows - 1)
}

// A side of a cell that a contour crosses, from the node below the level to the one above it.
data Crossing { low: Int, high: Int }

// The loops that enclose everything at or above a level.
pub fn Grid.loops(self, level: F64) -> List<List<Point>> {
  var links = @link_crossings(level)
  var loops = List<List<Point>>()
  for first in links.keys() {
    var line = List<Point>()
    var crossing = first
    while links.swap_remove(crossing) is some(next) {
      line.push(@place_on(crossing, level))
      crossing = next
    }

    if not line.is_empty() { loops.push(line) }
  }

  loops
}

fn Grid.place_on(self, crossing: Crossing, level: F64) -> Point {
  if is_on_rim(crossing.low) { return place_of(crossing.low) }
  share = (level - @values[crossing.low]) / (@values[crossing.high] - @values[crossing.low])
  place_of(crossing.low).mix(place_of(crossing.high), share)
}

// For each crossing, the next one along its contour.
fn Grid.link_crossings(self, level: F64) -> Map<Crossing, Crossing> {
  is_high = List.filled_by(@values.size, node => @values[node] >= level and not is_on_rim(node))
  var links = Map<Crossing, Crossing>()
  for node in 0..@values.size - columns - 1 {
    clockwise = [node, node + 1, node + columns + 1, node + columns]
    for side in 0..4 {
      entry = Crossing { low: clockwise[side], high: clockwise[(side + 1) % 4] }
      if is_high[entry.low] or not is_high[entry.high] { continue }

      var last = side + 1
      while is_high[clockwise[(last + 1) % 4]] { last += 1 }
      links[entry] = Crossing { low: clockwise[(last + 1) % 4], high: clockwise[last % 4] }
    }
  }

  links
}
