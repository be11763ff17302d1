import ./geometry { point, step_at }
import ./samples { plan_through, span_between, winding }
import ./survey { Survey }
import ./track { Section }

// Each run that the train makes without reversing, as the posts that it passes.
fn runs_of(spans: [Span]) -> List<List<Point>> {
  var runs: List<List<Point>> = [[spans[0].from.at]]
  for i, span in spans {
    if span.section is :leg(_) and i > 0 and spans[i - 1].section is :stub(_) {
      level = spans.filter(other => other.section == spans[i - 1].section)
      runs.push([spans[i - 1].to.at] + level.reversed().map(other => other.from.at))
    }

    runs[runs.size - 1].push(span.to.at)
  }

  runs
}

// This follows the train with a protractor, and shares no code with the search.
fn kinked_places(spans: [Span]) -> List<Point> {
  var places = List<Point>()
  if spans.is_empty() { return places }
  for run in runs_of(spans) {
    for i in 1..run.size - 1 {
      (before, after) = (run[i] - run[i - 1], run[i + 1] - run[i])
      degrees = before.cross(after).atan2(before.dot(after)).abs().to_degrees()
      if degrees > 60.0 { places.push(run[i]) }
    }
  }

  places
}

test "a winding line that's clear of itself is refused just when the train would meet a kink" (
  seed: u32,
) {
  set_time_limit(120s)
  for i in 0..10 {
    line = Survey(winding(Int(seed) * 10 + i))
    if line.verdict is :collides(_) { continue }
    places = kinked_places(line.rails.spans)
    match line.verdict {
      :kinked(at) => expect places.has(at)
      else => expect line.verdict == :unfinished and places == []
    }
  }
}

// A span of 10 m, at this angle from east.
fn span_from(section: Section, from: Point, degrees: F64) -> Span {
  span_between(section, from, from + step_at(degrees) * 10.0)
}

// Real legs meet a dead end nearly in line with it, so drawn lines never try the last two.
test "the limit is 60 degrees along a leg, into a dead end, and backing out of one" {
  degrees = each(0.0, 59.99, -59.99, 60.01, -60.01, 180.0)
  joint = point(10.0, 0.0)
  expected = if degrees.abs() > 60.0 { some(joint) } else { none }
  arriving = span_from(:leg(1), point(0.0, 0.0), 0.0)
  expect find_kink([arriving, span_from(:leg(1), joint, degrees)]) == expected
  expect find_kink([arriving, span_from(:stub(1), joint, degrees)]) == expected

  stub = [span_from(:stub(1), joint, 0.0), span_from(:stub(1), point(20.0, 0.0), 0.0)]
  expect find_kink([arriving] + stub + [span_from(:leg(2), joint, 180.0 + degrees)]) == expected
}

test "a collision is reported before a kink" {
  hooked = [(472, 332), (162, 315), (297, 250), (300, 210), (400, 207)]
  expect Survey(plan_through(hooked)).verdict is :kinked(_)

  crossed = Survey(plan_through(hooked + [(440, 500), (300, 380)]))
  expect crossed.verdict is :collides(_) and kinked_places(crossed.rails.spans) != []
}
