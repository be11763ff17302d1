import ./samples { winding }
import ./survey { Survey }

// Each run that the train makes without reversing, as the posts that it passes.
fn runs_of(spans: [Span]) -> List<List<Point>> {
  var runs: List<List<Point>> = [[spans[0].from.at]]
  for i, span in spans {
    if span.section is :leg(_) and i > 0 and spans[i - 1].section is :stub(_) {
      level = spans.filter(other => other.section == spans[i - 1].section)
      runs.push([spans[i - 1].to.at] + level.reversed().map(other => other.from.at))
    }

    runs[runs.size - 1].push(span.to.at)
  }

  runs
}

// This follows the train with a protractor, and shares no code with the search.
fn kinked_places(spans: [Span]) -> List<Point> {
  var places = List<Point>()
  if spans.is_empty() { return places }
  for run in runs_of(spans) {
    for i in 1..run.size - 1 {
      (before, after) = (run[i] - run[i - 1], run[i + 1] - run[i])
      degrees = before.cross(after).atan2(before.dot(after)).abs().to_degrees()
      if degrees > 60.0 { places.push(run[i]) }
    }
  }

  places
}

test "a winding line that's clear of itself is refused just when the train would meet a kink" (
  seed: u32,
) {
  set_time_limit(120s)
  for i in 0..10 {
    line = Survey(winding(Int(seed) * 10 + i))
    if line.verdict is :collides(_) { continue }
    expect (line.verdict == :unfinished) == (kinked_places(line.rails.spans) == [])
  }
}
