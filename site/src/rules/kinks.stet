// Finds where the track that's laid turns more sharply than a train can follow.
import ./alignment { sharpest_turn }
import ./geometry { Point, heading }
import ./track { Span }

pub spec fn has_no_kink(spans: [Span]) -> Bool {
  every i in 1..spans.size { not is_kink(spans[i - 1], spans[i]) }
}

// The spans are in the order in which a train first runs over them.
pub fn find_kink(spans: [Span]) -> Point? {
  claim (result is none) == has_no_kink(spans)

  for i in 1..spans.size {
    if is_kink(spans[i - 1], spans[i]) { return spans[i].from.at }
  }

  none
}

fn is_kink(span: Span, next: Span) -> Bool {
  // A dead end is straight, so the train leaves it going the opposite way to any of its spans.
  is_backing_out = span.section is :stub(_) and next.section is :leg(_)
  arriving = if is_backing_out {
    heading(span.to.at, span.from.at)
  } else {
    heading(span.from.at, span.to.at)
  }

  arriving.dot(heading(next.from.at, next.to.at)) < sharpest_turn.to_radians().cos()
}
