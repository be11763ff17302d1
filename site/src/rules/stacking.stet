// Finds where one leg lies on top of another, as they draw apart from the switch that they share.
import ./geometry { Point, distance }
import ./profile { Profile }

// Tracks that are less than this many meters apart are on one bed.
pub const shared_bed = 2.0

// The rails on one bed may differ in height by this many millimeters.
pub const highest_step = 4000

// Switch 1 is shared by legs 1 and 2, and so on.
pub spec fn has_no_stack(rails: Profile, switches: Int) -> Bool {
  every number in 1..=switches {
    every i in 0..rails.spans.size {
      every j in 0..rails.spans.size {
        if rails.spans[i].section == :leg(number) and rails.spans[j].section == :leg(number + 1) {
          stacked_end(rails, i, j) is none and stacked_end(rails, j, i) is none
        }
      }
    }
  }
}

// An end of span i that's on one bed with the nearest point of span j, and too far above or below.
fn stacked_end(rails: Profile, i: Int, j: Int) -> Point? {
  (from, to) = (rails.spans[i].from.at, rails.spans[i].to.at)
  if is_stacked(from, rails.heights[i], rails, j) { return from }
  if is_stacked(to, rails.heights[i + 1], rails, j) { return to }
  none
}

fn is_stacked(at: Point, height: Int, rails: Profile, j: Int) -> Bool {
  (from, to) = (rails.spans[j].from.at, rails.spans[j].to.at)
  share = min(max((at - from).dot(to - from) / (to - from).length_squared(), 0.0), 1.0)
  step = F64(rails.heights[j] - height) + F64(rails.heights[j + 1] - rails.heights[j]) * share
  distance(at, from.mix(to, share)) < shared_bed and step.abs() > F64(highest_step)
}
