import ./alignment { Alignment }
import ./geometry { distance, point }
import ./samples { plan_through }

fn collision(places: [(Int, Int)]) -> Point? {
  find_collision(Alignment(plan_through(places)).spans)
}

test "legs may meet at a switch" {
  expect collision([(730, 430), (200, 350), (730, 270)]) is none
  expect collision([]) is none
}

test "a line can't cross itself" {
  at = collision([(600, 490), (400, 300), (400, 540)]) else panic("no collision was found")
  expect distance(at, point(400.0, 490.0)) < 15.0
}

test "legs can't cross just beyond their switch" {
  expect collision([(600, 490), (560, 480), (520, 505)]) is not none
}

test "a leg can't lie on top of the one before it" {
  expect collision([(600, 490), (200, 490)]) is not none
}

test "a dead end can't run into another leg" {
  expect collision([(700, 490), (500, 300), (400, 440), (300, 300)]) is not none
  expect collision([(700, 490), (500, 300), (400, 420), (300, 300)]) is none
}
