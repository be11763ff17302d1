import ./profile { fit }
import ./samples { spans_heading, spans_over }
import ./track { Gradient, Post, allowances_of, shortfall }

fn fitted(spans: [Span], gradient: Gradient, goal: Int?, is_eased: Bool = false) -> List<Int> {
  wishes = best_heights(spans, allowances_of(spans, gradient, is_eased), goal)
  fit(spans, gradient, 0, goal, wishes, is_eased: is_eased).heights
}

test "rails lie on ground that's gentle enough" {
  expect fitted(spans_over([0, 300, 200, 600]), 40, 600) == [0, 300, 200, 600]
}

test "rails climb ahead of a cliff, and don't dip into a gully" {
  expect fitted(spans_over([0, 0, 9000, 9000]), 40, none) == [0, 400, 800, 1200]
  expect fitted(spans_over([0, 400, -9000, 1200, 1600, 2000]), 40, none)[2] == 800
}

fn penalty_of(height: Int, ground: Int) -> Int {
  (height - ground).abs() + max(0, (height - ground).abs() - 3000)
}

// Tries every way to go up, down or straight on. At 5%, a span's allowance is half a meter, so on
// ground that's in half meters there's no better way between those.
fn least_penalty(spans: [Span], goal: Int?) -> Int? {
  var least = Map<Int, Int>()
  least[0] = 0
  for span in spans {
    var next = Map<Int, Int>()
    for height, so_far in least {
      for rise in [-500, 0, 500] {
        if rise != 0 and span.section is :stub(_) { continue }
        total = so_far + penalty_of(height + rise, span.to.ground)
        next[height + rise] = min(total, next.get(height + rise) else total)
      }
    }

    least = next
  }

  if goal is some(top) { least.get(top) } else { least.values().min() }
}

type HalfMeters = Int where -12 <= it <= 12

test "no other rails stay closer to the ground" (
  steps: List<(HalfMeters, Bool)>,
  top: HalfMeters?,
) {
  spans = steps.flat_map(((ground, is_stub)) => {
    spans_over([0, ground * 500], section: if is_stub { :stub(1) } else { :leg(1) })
  })

  goal = top.map(half_meters => half_meters * 500)
  heights = fitted(spans, 50, goal)
  var total = 0
  for i, span in spans { total += penalty_of(heights[i + 1], span.to.ground) }

  is_in_reach = shortfall(allowances_of(spans, 50, false), goal else 0) <= 0
  expect least_penalty(spans, goal) == if is_in_reach { some(total) } else { none }
}

// Tries every height that's a whole quarter of a meter. At 5%, a span may fall by two of those.
fn least_eased_penalty(grounds: [Int], quarters_up: [Int], goal: Int?) -> Int? {
  var least = Map<Int, Int>()
  least[0] = 0
  for i, ground in grounds {
    var next = Map<Int, Int>()
    for height, so_far in least {
      for quarters in -2..=quarters_up[i] {
        reached = height + 250 * quarters
        total = so_far + penalty_of(reached, ground)
        next[reached] = min(total, next.get(reached) else total)
      }
    }

    least = next
  }

  if goal is some(top) { least.get(top) } else { least.values().min() }
}

// Eased from 5%, a span of 10 m that turns so far may rise by this many quarters of a meter.
table Bend | degrees: F64 | quarters_up: Int {
  straight | 0.0          | 2
  easy     | 25.0         | 1
  tight    | -50.0        | 0
  tightest | 58.0         | 0
}

test "nor do any eased rails, which may fall further than they may rise" (
  steps: List<(HalfMeters, Bend)>,
  top: HalfMeters?,
) {
  var bearings = List<F64>(), bearing = 0.0
  for (_, bend) in steps {
    bearings.push(bearing)
    bearing += bend.degrees
  }

  flat = spans_heading(bearings)
  grounds = steps.map(((half_meters, _)) => half_meters * 500)
  spans = List.filled_by(flat.size, i => {
    Span(:leg(1), flat[i].from, Post { ..flat[i].to, ground: grounds[i] })
  })

  // The last span has no curve.
  quarters_up =
    List.filled_by(steps.size, i => if i == steps.size - 1 { 2 } else { steps[i].1.quarters_up })

  goal = top.map(half_meters => half_meters * 500)
  heights = fitted(spans, 50, goal, is_eased: true)
  var total = 0
  for i, ground in grounds { total += penalty_of(heights[i + 1], ground) }

  has_arrived = goal is none or heights.last() == goal
  expect least_eased_penalty(grounds, quarters_up, goal)
    == if has_arrived { some(total) } else { none }
}
