import ./geometry { distance, distance_to_line, point }
import ./samples { plan_through, winding }

fn spans_of(plan: Plan) -> List<Span> { Alignment(plan).spans }

fn sections(spans: [Span]) -> List<Section> { Map.of(spans, span => (span.section, true)).keys() }

test "a straight leg is measured every 10 m from the station" {
  spans = spans_of(plan_through([(175, 490)]))
  expect spans.map(span => Int(span.length)) == [10, 10, 10, 10, 5]
  expect spans[0].from.at == point(130.0, 490.0) and spans[4].to.at == point(175.0, 490.0)
}

test "a turn of 59 degrees is a curve, and one of 61 is a zigzag" {
  expect sections(spans_of(plan_through([(400, 490), (503, 319)]))) == [:leg(1)]
  expect sections(spans_of(plan_through([(400, 490), (497, 315)]))) == [:leg(1), :stub(1), :leg(2)]
}

test "a dead end points away from both legs, and both meet it at its switch" {
  plan = plan_through([(530, 460), (130, 430)])
  expect stubs_of(plan).map(stub => stub.buffer()) == [point(590.0, 460.0)]

  spans = spans_of(plan)
  expect spans.last_where(span => span.section == :leg(1))?.to.at == point(530.0, 460.0)
  expect spans.first_where(span => span.section == :leg(2))?.from.at == point(530.0, 460.0)
}

test "a dead end stops at the edge of the map" {
  expect stubs_of(plan_through([(960, 460), (130, 430)]))[0].length == 40
}

test "a curve's spans are as long as they look" {
  for span in spans_of(plan_through([(300, 490), (400, 400), (600, 400)])) {
    expect -0.05 < distance(span.from.at, span.to.at) - F64(span.length) < 1.0
  }
}

fn degrees_between(a: Point, b: Point) -> F64 { a.cross(b).atan2(a.dot(b)).abs().to_degrees() }

fn is_on_the_map(at: Point) -> Bool { 0.0 <= at.x <= 1000.0 and 0.0 <= at.y <= 580.0 }

test "each sharp turn gets the dead end that was asked for, or as much as fits" (seed: Int) {
  plan = winding(seed)
  corners = plan.corners()
  laid = Alignment(plan)
  var number = 0
  for i in 1..corners.size - 1 {
    if degrees_between(corners[i] - corners[i - 1], corners[i + 1] - corners[i]) <= 60.0 {
      continue
    }

    number += 1
    level = laid.spans.filter(span => span.section == :stub(number))
    (switch, buffer) = (level[0].from.at, level[level.size - 1].to.at)
    length = level.sum(span => Int(span.length))
    expect switch == corners[i] and distance(switch, buffer).is_near(F64(length), 1e-6)
    expect is_on_the_map(buffer) and length <= plan.pegs[i - 1].stub
    expect length == plan.pegs[i - 1].stub or not is_on_the_map(buffer + heading(switch, buffer))
  }

  expect laid.stubs.size == number
}

test "the track passes each peg, and only turns back in a dead end" (seed: Int) {
  plan = winding(seed)
  spans = spans_of(plan)
  for peg in plan.pegs {
    expect spans.any(span => distance_to_line(peg.place(), span.from.at, span.to.at) < 20.0)
  }

  for i in 1..spans.size {
    (span, next) = (spans[i - 1], spans[i])
    turn = degrees_between(span.to.at - span.from.at, next.to.at - next.from.at)
    match (span.section, next.section) {
      (:leg(_), :leg(_)) => expect turn < 90.0
      (:leg(_), :stub(_)) => expect turn < 15.0
      (:stub(_), :stub(_)) => expect turn < 1e-6
      (:stub(_), :leg(_)) => expect turn > 165.0
    }
  }
}
