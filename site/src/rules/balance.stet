// Chooses the heights at which the rails stay closest to the ground. It only makes wishes, and
// `profile.fit` decides, so a mistake here could make a line dear but never too steep.
import ./track { Allowance, Span }

// Rails are penalized for each millimeter that they stray beyond each of these distances from the
// ground. That makes a deep cutting worse than two shallow ones, as it is on the bill.
const tolerances = [0, 3000]

// The best height for the end of each span, taking into account all the ground that's still ahead.
pub fn best_heights(spans: [Span], allowances: [Allowance], goal: Int?) -> List<Int> {
  require allowances.size == spans.size

  var heights = List.filled(spans.size, 0)
  var penalty = Penalty {}
  for i, span in reverse spans {
    for tolerance in tolerances {
      penalty.add_above(penalty.in_reach(span.to.ground + tolerance, goal))
      penalty.add_below(penalty.in_reach(span.to.ground - tolerance, goal))
    }

    heights[i] = penalty.best_height()
    penalty.rise_left += allowances[i].rise
    penalty.fall_left += allowances[i].fall
  }

  heights
}

// The least penalty for the track ahead, as a function of the height here. Its graph is a bowl made
// of straight pieces, so it's enough to keep the heights at which its slope changes, on each side
// of its bottom. This is known as the slope trick.
type Penalty {
  low_corners: Heap<Int> = Heap(),
  high_corners: Heap<Int> = Heap(),
  // Each span that may slope widens the bowl. Its low side has moved outward by as much as the
  // track ahead may rise, and its high side by as much as that may fall.
  rise_left: Int = 0,
  fall_left: Int = 0,
}

fn Penalty.in_reach(self, height: Int, goal: Int?) -> Int {
  top = goal else return height
  height.clamp(top - @rise_left, top + @fall_left)
}

fn Penalty.add_above(edit self, height: Int) {
  @low_corners.push(height + @rise_left, is_higher)
  crossing = (@low_corners.pop(is_higher) else panic("one was just pushed")) - @rise_left
  @high_corners.push(crossing - @fall_left, is_lower)
}

fn Penalty.add_below(edit self, height: Int) {
  @high_corners.push(height - @fall_left, is_lower)
  crossing = (@high_corners.pop(is_lower) else panic("one was just pushed")) + @fall_left
  @low_corners.push(crossing + @rise_left, is_higher)
}

fn Penalty.best_height(self) -> Int {
  low = @low_corners.peek() else panic("the bowl has no low side yet")
  high = @high_corners.peek() else panic("the bowl has no high side yet")
  ((low - @rise_left) + (high + @fall_left)) / 2
}

fn is_higher(a: Int, b: Int) -> Bool { a > b }
fn is_lower(a: Int, b: Int) -> Bool { a < b }
