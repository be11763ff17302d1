// The scales of the chart that shows a line from the side.
import ../rules/survey { Survey }

// These are in meters.
pub data Chart { length: Int, low: Int, high: Int }

// The chart has room for the track that's still needed, so it holds fairly still as a line grows.
pub fn chart_of(line: Survey) -> Chart {
  heights = line.rails.heights + line.rails.spans.map(span => span.to.ground) + [line.mine_height]
  still_needed = max(line.mine_height - line.rails.end_height(), 0) / line.plan.gradient
  Chart {
    length: line.rails.length() + still_needed,
    low: (heights.min() else line.mine_height) / 1000 - 8,
    high: (heights.max() else line.mine_height) / 1000 + 10,
  }
}

pub fn Chart.percent_across(self, along: F64) -> F64 { 100.0 * along / F64(@length) }

pub fn Chart.percent_down(self, altitude: F64) -> F64 {
  100.0 * (F64(@high) - altitude) / F64(@high - @low)
}

pub fn Chart.distance_ticks(self) -> List<Int> { ticks(0, @length * 19 / 20, 250) }
pub fn Chart.altitude_ticks(self) -> List<Int> { ticks(@low, @high, 25) }

// Up to five round numbers in a range.
fn ticks(low: Int, high: Int, least_step: Int) -> List<Int> {
  var step = least_step
  while high - low >= 5 * step { step *= 2 }

  var found = List<Int>()
  for tick in low.round_up(step)..=high by step { found.push(tick) }
  found
}

expect ticks(2387, 2476, 25) == [2400, 2425, 2450, 2475]
expect ticks(0, 2500, 250) == [0, 1000, 2000]
