import ./samples { spans_heading, spans_over }

test "rails go where they're wished, as far as the gradient allows" {
  profile = fit(spans_over([0, 0, 0, 0]), 40, 0, none, [250, 9000, -9000])
  expect profile.heights == [0, 250, 650, 250]
  expect profile.length() == 30 and profile.depth(1) == -450
}

test "a dead end stays level" {
  spans = spans_over([0, 0]) + spans_over([0, 0], section: :stub(1)) + spans_over([0, 0])
  expect fit(spans, 40, 0, none, [9000, 9000, 9000]).heights == [0, 400, 400, 800]
}

test "rails start climbing in time to reach their goal" {
  expect fit(spans_over([0, 0, 0, 0]), 40, 0, 700, [0, 0, 0]).heights == [0, 0, 300, 700]
}

test "a goal that's a millimeter out of reach is missed, and the gradient is kept" {
  expect fit(spans_over([0, 0, 0]), 40, 0, 801, [0, 0]).heights == [0, 400, 800]
}

test "on straight track, the steepest climb rules, and a descent doesn't count" {
  expect fit(spans_over([0, 0, 0]), 40, 0, none, [251, -9000]).ruling_gradient() == 26
  expect fit([], 40, 0, none, []).ruling_gradient() == 0
}

test "a span's effort is its climb, rounded up and negative downhill, plus its drag" {
  rails = fit(spans_heading([0.0, 8.0, 38.0, 38.0]), 40, 0, none, [251, 0, -9, -409])
  expect List.filled_by(4, i => rails.climb(i)) == [26, -25, 0, -40]
  expect List.filled_by(4, i => rails.effort(i)) == [34, 5, 0, -40]
}

test "the ruling span has the greatest effort, and is the first of those that tie" {
  // The first span is the steepest, but the second and third each take an effort of 4.5%.
  rails = fit(spans_heading([0.0, 0.0, 15.0, 50.0]), 40, 0, none, [400, 700, 800, 1200])
  expect rails.ruling_span() == 1 and rails.ruling_gradient() == 45
}

test "the ruling gradient is never below zero, and only a line with no track has no ruling span" {
  downhill = fit(spans_over([0, 0, 0, 0]), 40, 0, none, [-300, -400, -800])
  expect downhill.ruling_span() == 1 and downhill.ruling_gradient() == 0

  blank = fit([], 40, 0, none, [])
  expect blank.ruling_span() is none and blank.ruling_gradient() == 0
}

test "eased rails climb by the gradient less their drag, and still fall by all of it" {
  // These turn by 8, 40 and 52 degrees.
  spans = spans_heading([0.0, 8.0, 48.0, 100.0])
  (up, down) = (List.filled(4, 9000), List.filled(4, -9000))
  expect fit(spans, 40, 0, none, up, is_eased: true).heights == [0, 320, 320, 320, 720]
  expect fit(spans, 40, 0, none, down, is_eased: true).heights == [0, -400, -800, -1200, -1600]
  expect fit(spans, 40, 0, none, up).heights == [0, 400, 800, 1200, 1600]
}

test "eased rails make their climb before a curve, if they couldn't make it afterward" {
  spans = spans_heading([0.0, 0.0, 30.0])
  expect fit(spans, 40, 0, 800, [0, 0, 0], is_eased: true).heights == [0, 300, 400, 800]
  expect fit(spans, 40, 0, 901, [0, 0, 0], is_eased: true).end_height() == 900
}

test "each meter of track is in one span" {
  rails = fit(spans_over([0, 0, 0]), 40, 0, none, [0, 0])
  expect [0, 9, 10, 19, 20].map(along => rails.span_at(along) else -1) == [0, 0, 1, 1, -1]
  expect rails.start_of(0) == 0 and rails.start_of(1) == 10
}
