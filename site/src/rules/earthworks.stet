// What has to be dug or built to carry the rails, and its price.
import ./track { SpanLength }

// The rate is in dollars for each unit.
pub table Work | title: Str    | unit: Str | rate: Int {
  cutting      | "Cuttings"    | "m³"      | 3
  embankment   | "Embankments" | "m³"      | 2
  tunnel       | "Tunnels"     | "m"       | 700
  viaduct      | "Viaducts"    | "m"       | 500
  rails        | "Rails"       | "m"       | 20
}

// These are in millimeters.
pub const deepest_cutting = 12_000
pub const highest_embankment = 10_000
const bed_width = 5000

pub data Job { work: Work, quantity: Size }

pub fn Job.cost(self) -> Int { @quantity * @work.rate }

// What carries rails that are `depth` millimeters below the ground, or above it if that's negative.
pub fn work_at(depth: Int) -> Work {
  if depth > deepest_cutting { return :tunnel }
  if depth >= 0 { return :cutting }
  if depth >= -highest_embankment { :embankment } else { :viaduct }
}

// A cutting's sides slope at 1 in 1. Loose fill won't stand so steeply, and slopes at 1 in 1.5.
pub fn job_at(depth: Int, length: SpanLength) -> Job {
  work = work_at(depth)
  thickness = depth.abs()
  quantity = match work {
    :cutting => cubic_meters(thickness * (bed_width + thickness), length)
    :embankment => cubic_meters(thickness * (bed_width + thickness * 3 / 2), length)
    else => Int(length)
  }

  Job { work, quantity }
}

fn cubic_meters(square_millimeters: Int, length: SpanLength) -> Int {
  (square_millimeters * length + 500_000) / 1_000_000
}
