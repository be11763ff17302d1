import random
import ./geometry { distance_to_line, heading, point }
import ./samples { pinched, span_between, stray_span }
import ./survey { Survey }
import ./track { Post, Section, Span }

// This is the rule in its own words, for every pair of spans. It shares no code with the search.
fn stacked_places(rails: Profile) -> List<Point> {
  var places = List<Point>()
  for i, span in rails.spans {
    :leg(leg) = span.section else continue
    for j, other in rails.spans {
      if other.section != :leg(leg - 1) and other.section != :leg(leg + 1) { continue }
      for (end, height) in [(span.from.at, rails.heights[i]), (span.to.at, rails.heights[i + 1])] {
        if distance_to_line(end, other.from.at, other.to.at) >= 2.0 { continue }
        length = (other.to.at - other.from.at).length()
        along = (end - other.from.at).dot(heading(other.from.at, other.to.at)).clamp(0.0, length)
        rise = F64(rails.heights[j + 1] - rails.heights[j]) * (along / length)
        if (F64(rails.heights[j] - height) + rise).abs() > 4000.0 { places.push(end) }
      }
    }
  }

  places
}

test "a line that's otherwise sound is accepted just when no leg lies on top of the next" (
  seed: Int,
) {
  set_time_limit(120s)
  line = Survey(pinched(seed))
  if line.verdict is :collides(_) | :kinked(_) | :too_short(_) { return }

  places = stacked_places(line.rails)
  match line.verdict {
    :stacked(at) => expect places.has(at)
    else => expect line.verdict == :accepted and places == []
  }
}

// Two spans and the heights of their ends, of which the first is 0. The rails get from one to the
// other by way of a leg that has no neighbor.
fn rails_of(first: Span, second: Span, heights: [Int]) -> Profile {
  between = List.filled(10, span_between(:leg(9), point(0.0, 0.0), point(10.0, 0.0)))
  wishes = [heights[0]] + List.filled(10, heights[1]) + [heights[2]]
  profile.fit([first] + between + [second], 60, 0, none, wishes)
}

// Leg 1 ends at (10, 0), and the middle of a sloping span of leg 2 passes that place.
fn passing(gap: F64, above: Int) -> Profile {
  first = span_between(:leg(1), point(0.0, 0.0), point(10.0, 0.0))
  second = span_between(:leg(2), point(10.0 + gap, -5.0), point(10.0 + gap, 5.0))
  rails_of(first, second, [0, above - 300, above + 300])
}

test "rails that are less than 2 m apart may differ by 4 m, and not a millimeter more" {
  side = each(1, -1)
  expect find_stack(passing(1.999, side * 4000), 1) is none
  expect find_stack(passing(1.999, side * 4001), 1) == point(10.0, 0.0)
  expect find_stack(passing(2.0, side * 5000), 1) is none
}

test "that holds too where the nearest point is the end of a sloping span" {
  first = span_between(:leg(1), point(0.0, 0.0), point(10.0, 0.0))
  second = span_between(:leg(2), point(11.1, 0.7), point(19.0, 6.0))
  above = each(4000, 4001)
  rails = rails_of(first, second, [0, above, above + 500])
  expect (find_stack(rails, 1) is none) == (above == 4000)
  expect (stacked_places(rails) == []) == (above == 4000)
}

// A whole line is usually stacked in several places, which would hide one that's missed.
test "two spans by themselves are stacked just when the rule says, however they lie" (seed: Int) {
  var rng = random.new(seed)
  for _ in 0..500 {
    above = rng.between(3500, 4500)
    heights = [rng.between(-600, 600), above, above + rng.between(-600, 600)]
    rails = rails_of(stray_span(:leg(1), edit rng), stray_span(:leg(2), edit rng), heights)
    places = stacked_places(rails)
    match find_stack(rails, 1) {
      some(at) => expect places.has(at)
      none => expect places == []
    }
  }
}
