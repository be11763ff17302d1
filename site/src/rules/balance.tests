import ./profile { fit }
import ./samples { spans_over }
import ./track { reach }

fn fitted(spans: [Span], gradient: Gradient, goal: Int?) -> List<Int> {
  fit(spans, gradient, 0, goal, best_heights(spans, gradient, goal)).heights
}

test "rails lie on ground that's gentle enough" {
  expect fitted(spans_over([0, 300, 200, 600]), 40, 600) == [0, 300, 200, 600]
}

test "rails climb ahead of a cliff, and don't dip into a gully" {
  expect fitted(spans_over([0, 0, 9000, 9000]), 40, none) == [0, 400, 800, 1200]
  expect fitted(spans_over([0, 400, -9000, 1200, 1600, 2000]), 40, none)[2] == 800
}

fn penalty_of(height: Int, ground: Int) -> Int {
  (height - ground).abs() + max(0, (height - ground).abs() - 3000)
}

// Tries every way to go up, down or straight on. At 5%, a span's allowance is half a meter, so on
// ground that's in half meters there's no better way between those.
fn least_penalty(spans: [Span], goal: Int?) -> Int? {
  var least = Map<Int, Int>()
  least[0] = 0
  for span in spans {
    var next = Map<Int, Int>()
    for height, so_far in least {
      for rise in [-500, 0, 500] {
        if rise != 0 and span.section is :stub(_) { continue }
        total = so_far + penalty_of(height + rise, span.to.ground)
        next[height + rise] = min(total, next.get(height + rise) else total)
      }
    }

    least = next
  }

  if goal is some(top) { least.get(top) } else { least.values().min() }
}

type HalfMeters = Int where -12 <= it <= 12

test "no other rails stay closer to the ground" (
  steps: List<(HalfMeters, Bool)>,
  top: HalfMeters?,
) {
  spans = steps.flat_map(((ground, is_stub)) => {
    spans_over([0, ground * 500], section: if is_stub { :stub(1) } else { :leg(1) })
  })

  goal = top.map(half_meters => half_meters * 500)
  heights = fitted(spans, 50, goal)
  var total = 0
  for i, span in spans { total += penalty_of(heights[i + 1], span.to.ground) }

  is_in_reach = (goal else 0).abs() <= reach(spans, 50)
  expect least_penalty(spans, goal) == if is_in_reach { some(total) } else { none }
}
