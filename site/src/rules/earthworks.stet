// What has to be dug or built to carry the rails, and its price.
import ./track { SpanLength }

// The rate is in dollars for each unit.
pub table Work | title: Str     | unit: Str | rate: Int {
  cutting      | "Cuttings"     | "m³"      | 3
  embankment   | "Embankments"  | "m³"      | 1
  bought_earth | "Bought earth" | "m³"      | 1
  tunnel       | "Tunnels"      | "m"       | 700
  viaduct      | "Viaducts"     | "m"       | 500
  rails        | "Rails"        | "m"       | 20
}

// These are in millimeters.
pub const deepest_cutting = 12_000
pub const highest_embankment = 10_000
const bed_width = 5000

pub data Job { work: Work, quantity: Size }

pub fn Job.cost(self) -> Int { @quantity * @work.rate }

// What carries rails that are `depth` millimeters below the ground, or above it if that's negative.
pub fn work_at(depth: Int) -> Work {
  if depth > deepest_cutting { return :tunnel }
  if depth >= 0 { return :cutting }
  if depth >= -highest_embankment { :embankment } else { :viaduct }
}

// How much of one kind of work a span calls for. Its figures are written out apart from the code's,
// so that a slip in either is noticed. No span calls for bought earth, which goes by the whole
// line.
pub spec fn quantity_due(work: Work, depth: Int, length: Int) -> Int {
  height = -depth
  match work {
    :cutting if 0 <= depth <= 12_000 => volume(depth, 5000, 5000 + 2 * depth, length)
    :embankment if 0 < height <= 10_000 => volume(height, 5000, 5000 + 3 * height, length)
    :tunnel if depth > 12_000 => length
    :viaduct if height > 10_000 => length
    :rails => length
    else => 0
  }
}

// To the nearest cubic meter, for a cross section that's a trapezoid in millimeters.
spec fn volume(thickness: Int, narrow_side: Int, wide_side: Int, meters: Int) -> Int {
  (thickness * ((narrow_side + wide_side) / 2) * meters + 500_000) / 1_000_000
}

// A cutting's sides slope at 1 in 1. Loose fill won't stand so steeply, and slopes at 1 in 1.5.
pub fn job_at(depth: Int, length: SpanLength) -> Job {
  claim result.work != :rails and result.quantity == quantity_due(result.work, depth, length)
  claim every other: Work {
    other == result.work or other == :rails or quantity_due(other, depth, length) == 0
  }

  work = work_at(depth)
  thickness = depth.abs()
  quantity = match work {
    :cutting => cubic_meters(thickness * (bed_width + thickness), length)
    :embankment => cubic_meters(thickness * (bed_width + thickness * 3 / 2), length)
    else => Int(length)
  }

  Job { work, quantity }
}

fn cubic_meters(square_millimeters: Int, length: SpanLength) -> Int {
  (square_millimeters * length + 500_000) / 1_000_000
}
