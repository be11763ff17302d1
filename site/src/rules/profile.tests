import ./samples { spans_over }

test "rails go where they're wished, as far as the gradient allows" {
  profile = fit(spans_over([0, 0, 0, 0]), 40, 0, none, [250, 9000, -9000])
  expect profile.heights == [0, 250, 650, 250]
  expect profile.length() == 30 and profile.depth(1) == -450
}

test "a dead end stays level" {
  spans = spans_over([0, 0]) + spans_over([0, 0], section: :stub(1)) + spans_over([0, 0])
  expect fit(spans, 40, 0, none, [9000, 9000, 9000]).heights == [0, 400, 400, 800]
}

test "rails start climbing in time to reach their goal" {
  expect fit(spans_over([0, 0, 0, 0]), 40, 0, 700, [0, 0, 0]).heights == [0, 0, 300, 700]
}

test "a goal that's a millimeter out of reach is missed, and the gradient is kept" {
  expect fit(spans_over([0, 0, 0]), 40, 0, 801, [0, 0]).heights == [0, 400, 800]
}

test "the steepest climb is rounded up, and a descent doesn't count" {
  expect fit(spans_over([0, 0, 0]), 40, 0, none, [251, -9000]).steepest_climb() == 26
  expect fit([], 40, 0, none, []).steepest_climb() == 0
}
