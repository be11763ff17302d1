import ./samples { spans_heading }

fn curves_of(spans: [Span]) -> List<Int> {
  List.filled_by(spans.size, i => Int(curve_at(spans, i)))
}

test "a curve is rounded to the nearest degree, halves upward, and is 60 at most" {
  (turn, curve) = each(
    (0.0, 0),
    (0.49, 0),
    (0.5, 1),
    (7.499, 7),
    (7.5, 8),
    (8.5, 9),
    (59.49, 59),
    (59.5, 60),
    (61.0, 60),
    (179.0, 60),
  )

  // It makes no difference which way the span runs, or whether it turns left or right.
  for bearing in [0.0, 33.0, 90.0, 176.0, -176.0] {
    for side in [1.0, -1.0] {
      expect curves_of(spans_heading([bearing, bearing + side * turn])) == [curve, 0]
    }
  }
}

test "dead ends have no curve, and nor does the last span of a leg" {
  spans = spans_heading([0.0, 5.0])
    + spans_heading([15.0, 25.0], section: :stub(1))
    + spans_heading([190.0, 170.0], section: :leg(2))
  expect curves_of(spans) == [5, 0, 0, 0, 20, 0]
}
