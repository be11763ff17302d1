import random
import ../rules/examples { example_for }
import ../rules/geometry { distance, distance_to_line }
import ../rules/mountains { Mountain }
import ../rules/samples { FewPegs, plan_in, plan_through, zigzag_line }

fn line_with_stubs(first: track.StubLength, second: track.StubLength) -> Survey {
  drawn = plan_in(zigzag_line)
  Survey(drawn.after(:set_stub(0, first)).after(:set_stub(1, second)))
}

test "the train starts with its tail at the station, and ends with its nose at the mine" {
  line = line_with_stubs(60, 60)
  trip = Journey(line)
  tail = trip.snapshot(0.0).wagons[2].at
  expect distance(tail, line.plan.mountain.station()).is_near(6.0, 0.1)
  expect distance(trip.snapshot(trip.seconds()).engine.at, line.plan.mountain.mine())
    .is_near(8.0, 1.0)
}

fn expect_to_stand_in_each_dead_end(line: Survey) {
  trip = Journey(line)
  var seconds = 0.0
  for i, stub in line.stubs {
    seconds += trip.moves[i].seconds()
    standing = trip.snapshot(seconds)
    expect standing.wagons.size == line.wagons
    for vehicle in standing.wagons + [standing.engine] {
      half = if vehicle == standing.engine {
        F64(line.plan.mountain.engine.length) / 2.0
      } else {
        6.0
      }

      for end in [vehicle.at + vehicle.facing * half, vehicle.at - vehicle.facing * half] {
        expect distance_to_line(end, stub.switch, stub.buffer()) < 0.001 and vehicle.slope == 0.0
      }
    }
  }
}

test "the whole train stands on the level in each dead end, even one with no room to spare" {
  line = Survey(line_with_stubs(88, 150).plan.after(:set_eased(true)))
  expect line.wagons == 6 and line.plan.mountain.engine.length == 16
  expect_to_stand_in_each_dead_end(line)
}

test "it does so on every mountain, whatever the dead ends' lengths" (
  mountain: Mountain,
  seed: Int,
) {
  var rng = random.new(seed)
  var drawn = example_for(mountain)
  for peg in 0..drawn.pegs.size { drawn = drawn.after(:set_stub(peg, rng.between(30, 200))) }
  expect_to_stand_in_each_dead_end(Survey(drawn))
}

test "it does so when the first leg and the last are shorter than the train" {
  places = [(80, 500), (850, 400), (170, 270), (860, 150)]
  var drawn = plan_through(places, is_joined: true)
  for peg in 0..4 { drawn = drawn.after(:set_stub(peg, 200)) }
  line = Survey(drawn)
  expect line.stubs.size == 4 and line.wagons == 5
  expect_to_stand_in_each_dead_end(line)

  // A snapshot panics if a wheel is past either end of the track.
  trip = Journey(line)
  for tick in 0..=200 { _ = trip.snapshot(trip.seconds() * F64(tick) / 200.0) }
}

test "the engine never jumps or spins round" (first: track.StubLength, second: track.StubLength) {
  trip = Journey(line_with_stubs(first, second))
  var last = trip.snapshot(0.0).engine
  for tick in 0..500 {
    now = trip.snapshot(F64(tick) / 10.0).engine
    expect distance(last.at, now.at) < 8.0 and last.facing.dot(now.facing) > 0.9
    last = now
  }
}

test "on any accepted line, the train stays on the rails and ends at the mine" (pegs: FewPegs) {
  set_time_limit(120s)
  line = Survey(samples.drawn(:santa_rosa, pegs, 60))
  if line.verdict is not :accepted { return }

  expect_to_stand_in_each_dead_end(line)

  // A snapshot panics if a wheel is past either end of the track.
  trip = Journey(line)
  for tick in 0..100 { _ = trip.snapshot(trip.seconds() * F64(tick) / 100.0) }
  end = trip.snapshot(trip.seconds())
  expect (end.wagons + [end.engine]).any(
    vehicle => distance(vehicle.at, line.plan.mountain.mine()) < 10.0
  )
}
