import ./clearance
import ./geometry { distance_to_line }
import ./samples { pinched }
import ./survey { Survey }

// This is the rule in its own words, for every pair of spans. It shares no code with the search.
fn stacked_places(rails: Profile) -> List<Point> {
  var places = List<Point>()
  for i, span in rails.spans {
    :leg(leg) = span.section else continue
    for j, other in rails.spans {
      if other.section != :leg(leg - 1) and other.section != :leg(leg + 1) { continue }
      for (end, height) in [(span.from.at, rails.heights[i]), (span.to.at, rails.heights[i + 1])] {
        gap = distance_to_line(end, other.from.at, other.to.at)
        if gap >= 2.0 { continue }
        along = max((end - other.from.at).length_squared() - gap * gap, 0.0).sqrt()
        slope =
          F64(rails.heights[j + 1] - rails.heights[j]) / (other.to.at - other.from.at).length()
        if (F64(rails.heights[j]) + slope * along - F64(height)).abs() > 4000.0 { places.push(end) }
      }
    }
  }

  places
}

test "a line that's otherwise sound is accepted just when no leg lies on top of the next" (
  seed: Int,
) {
  set_time_limit(120s)
  line = Survey(pinched(seed))
  if line.verdict is :collides(_) | :too_short(_) { return }

  if stacked_places(line.rails) == [] {
    expect line.verdict == :accepted
  } else {
    expect line.verdict != :accepted
  }
}
