// Finds where one leg lies on top of another, as they draw apart from the switch that they share.
import ./geometry { Point, distance }
import ./profile { Profile }
import ./track { reach_of_two_spans }

// Tracks that are less than this many meters apart are on one bed.
pub const shared_bed = 2.0

// The rails on one bed may differ in height by this many millimeters.
pub const highest_step = 4000

// Switch 1 is shared by legs 1 and 2, and so on.
pub spec fn has_no_stack(rails: Profile, switches: Size) -> Bool {
  every i in 0..rails.spans.size {
    if rails.spans[i].section is :leg(leg) and 1 <= leg <= switches {
      is_clear_of_leg(rails, i, leg + 1)
    }
  }
}

spec fn is_clear_of_leg(rails: Profile, i: Int, number: Int) -> Bool {
  every j in 0..rails.spans.size {
    if rails.spans[j].section is :leg(leg) and leg == number { stack_between(rails, i, j) is none }
  }
}

pub fn find_stack(rails: Profile, switches: Size) -> Point? {
  claim (result is none) == has_no_stack(rails, switches)

  for number in 1..=switches {
    invariant has_no_stack(rails, number - 1)

    arriving = spans_of_leg(rails, number)
    leaving = spans_of_leg(rails, number + 1)
    for done, i in arriving {
      invariant every k in arriving[..done] { is_clear_of_leg(rails, k, number + 1) }

      for j in leaving {
        if stack_between(rails, i, j) is some(at) { return at }
      }
    }
  }

  none
}

fn spans_of_leg(rails: Profile, number: Int) -> List<Int> {
  claim every i in result {
    0 <= i < rails.spans.size and rails.spans[i].section == :leg(number)
  }

  claim every i in 0..rails.spans.size {
    if rails.spans[i].section == :leg(number) { result.has(i) }
  }

  var found = List<Int>()
  for i, span in rails.spans {
    if span.section == :leg(number) { found.push(i) }
  }

  found
}

// An end of either span that's stacked with the other.
fn stack_between(rails: Profile, i: Int, j: Int) -> Point? {
  (a, b) = (rails.spans[i], rails.spans[j])

  // Nearly every pair is far apart, which is quick to see.
  window = reach_of_two_spans + shared_bed
  if (a.from.at.x - b.from.at.x).abs() > window { return none }
  if (a.from.at.y - b.from.at.y).abs() > window { return none }

  if is_stacked(a.from.at, rails.heights[i], rails, j) { return a.from.at }
  if is_stacked(a.to.at, rails.heights[i + 1], rails, j) { return a.to.at }
  if is_stacked(b.from.at, rails.heights[j], rails, i) { return b.from.at }
  if is_stacked(b.to.at, rails.heights[j + 1], rails, i) { return b.to.at }
  none
}

// Whether a rail is on one bed with the nearest point of span j, and too far above or below it.
fn is_stacked(at: Point, height: Int, rails: Profile, j: Int) -> Bool {
  (from, to) = (rails.spans[j].from.at, rails.spans[j].to.at)
  share = min(max((at - from).dot(to - from) / (to - from).length_squared(), 0.0), 1.0)
  step = F64(rails.heights[j] - height) + F64(rails.heights[j + 1] - rails.heights[j]) * share
  distance(at, from.mix(to, share)) < shared_bed and step.abs() > F64(highest_step)
}
