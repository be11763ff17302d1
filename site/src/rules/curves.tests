import ./geometry { distance_to_line, point }
import ./samples { winding }

fn paces_along(meters: F64) -> List<F64> {
  paced([point(0.0, 0.0), point(meters, 0.0)], 10.0).map(at => at.x)
}

test "less than a meter that's left over goes in the last step" {
  expect paces_along(20.0) == [0.0, 10.0, 20.0]
  expect paces_along(20.99) == [0.0, 10.0, 20.99]
  expect paces_along(21.0) == [0.0, 10.0, 20.0, 21.0]
  expect paces_along(4.0) == [0.0, 4.0]
}

test "a step goes straight across a corner" {
  places = paced([point(0.0, 0.0), point(6.0, 0.0), point(6.0, 20.0)], 10.0)
  expect places == [point(0.0, 0.0), point(6.0, 8.0), point(6.0, 18.0), point(6.0, 20.0)]
}

test "every step is a whole pace, and lands on the line" (seed: Int) {
  corners = winding(seed).corners()
  if corners.size < 2 { return }

  line = rounded(corners)
  places = paced(line, 10.0)
  var piece = 1
  for i in 1..places.size - 1 {
    expect distance(places[i - 1], places[i]).is_near(10.0, 1e-9)
    while piece < line.size and distance_to_line(places[i], line[piece - 1], line[piece]) > 1e-9 {
      piece += 1
    }

    expect piece < line.size
  }
}
