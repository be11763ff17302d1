// The shape of a mountainside: a slope that rises northward from a valley floor, with ridges and
// ravines on it.
import extra/perlin { Noise }
import ./geometry { Point, distance_to_line, point }

// A ridge that runs between two places, or a ravine if its height is negative. All are in meters.
pub data Fold { from: Point, to: Point, width: F64, height: F64 }

pub data Terrain { seed: u64, floor: F64, slope: F64, folds: List<Fold> }

// How far down the map the slope meets the valley floor, and over how many meters the two blend.
const foot = 490.0
const foot_width = 24.0

// Meters above the sea.
pub fn Terrain.altitude(self, at: Point) -> F64 {
  // Looking a little to one side makes the straight folds wander, as real ones do.
  wander = Noise { grid_spacing: 340.0, seed: @seed, octaves: 2, gain: 0.35 }
  place = at + point(wander.sample(at.x, at.y), wander.sample(at.x + 3000.0, at.y)) * 20.0
  roughness = Noise { grid_spacing: 110.0, seed: @seed, octaves: 2, gain: 0.35 }

  uphill = foot_width * ((foot - place.y) / foot_width).exp().log1p()
  var meters = @floor + @slope * uphill + 1.1 * roughness.sample(at.x, at.y)

  // Folds die away toward the valley, so that a ravine doesn't end in a pit.
  prominence = (uphill / 170.0).tanh()
  for fold in @folds {
    away = distance_to_line(place, fold.from, fold.to) / fold.width
    meters += fold.height * prominence * (-away * away).exp()
  }

  meters
}

// Millimeters above the sea.
pub fn Terrain.ground(self, at: Point) -> Int { (@altitude(at) * 1000.0).round().to_int_clamped() }
