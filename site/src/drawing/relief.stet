// The shapes that make up a mountain's contour map.
import ../rules/geometry { Point, heading, map_height, point }
import ../rules/terrain { Terrain }
import ./contours { Grid }
import ./svg

pub const contour_interval = 5
const index_interval = 25

// All the ground at or above an altitude. An index contour is drawn heavier, and is labeled.
pub data Layer { key altitude: Int, outline: Text, tint: Tint, is_index: Bool }
pub data Label { altitude: Int, transform: Text }
pub data Tint { red: F64, green: F64, blue: F64 }

Tint is vector

// Shadows are faint, and pile up where the ground turns furthest from the light.
pub data Relief { layers: List<Layer> = [], labels: List<Label> = [], shadows: List<Text> }

pub fn relief_of(terrain: Terrain) -> Relief {
  grid = Grid.sample(at => terrain.altitude(at))
  shade = grid.slopes(point(-0.96, -0.28))
  var relief = Relief { shadows: List.filled_by(14, i => outline(shade.loops(0.04 * F64(i + 1)))) }

  lowest = grid.lowest().floor().to_int_clamped().round_down(contour_interval)
  for altitude in lowest..grid.highest().ceil().to_int_clamped() by contour_interval {
    loops = grid.loops(F64(altitude))
    is_index = altitude % index_interval == 0
    tint = tint_at(F64(altitude - lowest))
    relief.layers.push(Layer { altitude, outline: outline(loops), tint, is_index })
    if is_index {
      relief.labels.append(loops.flat_map(line => labels_on(line, altitude)))
    }
  }

  relief
}

fn outline(loops: [List<Point>]) -> Text { loops.map(line => svg.shape(line)).join("") }

// From the valley's fields, through dry grass and bare rock, to snow.
const tints = [
  Tint { red: 184.0, green: 208.0, blue: 150.0 },
  Tint { red: 232.0, green: 226.0, blue: 168.0 },
  Tint { red: 242.0, green: 208.0, blue: 150.0 },
  Tint { red: 228.0, green: 176.0, blue: 134.0 },
  Tint { red: 208.0, green: 176.0, blue: 166.0 },
  Tint { red: 252.0, green: 252.0, blue: 255.0 },
]

const meters_a_tint = 30.0

fn tint_at(above_valley: F64) -> Tint {
  position = min(above_valley / meters_a_tint, F64(tints.size - 1))
  below = position.floor().to_int_clamped(0, tints.size - 2)
  tints[below] + (tints[below + 1] - tints[below]) * (position - F64(below))
}

// Labels stand in ladders, this far across the map.
const label_columns = [50.0, 500.0, 950.0]

fn labels_on(line: [Point], altitude: Int) -> List<Label> {
  var labels = List<Label>()
  for i in 2..line.size - 1 {
    at = line[i]
    crosses = label_columns.any(x => (line[i - 1].x < x) != (at.x < x))
    if not crosses or not (15.0 < at.y < F64(map_height) - 50.0) { continue }

    along = heading(line[i - 2], line[i + 1])
    labels.push(Label { altitude, transform: svg.placed(at, along * along.x.sign()) })
  }

  labels
}
