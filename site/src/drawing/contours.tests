import ../rules/geometry { distance }

test "a cone's contour is one circle" {
  peak = point(500.0, 300.0)
  loops = Grid.sample(at => 200.0 - distance(at, peak)).loops(100.0)
  expect loops.size == 1 and loops[0].size > 60
  expect loops[0].all(at => distance(at, peak).is_near(100.0, 0.2))
}

test "a contour that leaves the map closes out of sight" {
  loops = Grid.sample(at => at.x).loops(300.0)
  in_sight = loops[0].filter(at => 0.0 <= at.x <= 1000.0 and 0.0 <= at.y <= 580.0)
  expect loops.size == 1 and in_sight.size > 60 and in_sight.all(at => at.x == 300.0)
}
