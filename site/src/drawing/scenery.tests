import ../rules/mountains { Mountain }

test "a stream runs along the bottom of the gorge, and into the river" {
  course = streams(Mountain.infiernillo.terrain())[0]
  expect course.filter(at => at.y < 400.0).all(at => 570.0 < at.x < 630.0)
  expect course.any(at => at.y >= river_at(at.x))
}
