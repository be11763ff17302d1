import ./geometry { distance, point }
import ./samples { plan_through }

fn spans_of(plan: Plan) -> List<Span> { Alignment(plan).spans }

fn sections(spans: [Span]) -> List<Section> { Map.of(spans, span => (span.section, true)).keys() }

test "a straight leg is measured every 10 m from the station" {
  spans = spans_of(plan_through([(175, 490)]))
  expect spans.map(span => Int(span.length)) == [10, 10, 10, 10, 5]
  expect spans[0].from.at == point(130.0, 490.0) and spans[4].to.at == point(175.0, 490.0)
}

test "a turn of 59 degrees is a curve, and one of 61 is a zigzag" {
  expect sections(spans_of(plan_through([(400, 490), (503, 319)]))) == [:leg(1)]
  expect sections(spans_of(plan_through([(400, 490), (497, 315)]))) == [:leg(1), :stub(1), :leg(2)]
}

test "a dead end points away from both legs, and both meet it at its switch" {
  plan = plan_through([(530, 460), (130, 430)])
  expect stubs_of(plan).map(stub => stub.buffer()) == [point(590.0, 460.0)]

  spans = spans_of(plan)
  expect spans.last_where(span => span.section == :leg(1))?.to.at == point(530.0, 460.0)
  expect spans.first_where(span => span.section == :leg(2))?.from.at == point(530.0, 460.0)
}

test "a dead end stops at the edge of the map" {
  expect stubs_of(plan_through([(960, 460), (130, 430)]))[0].length == 40
}

test "a curve's spans are as long as they look" {
  for span in spans_of(plan_through([(300, 490), (400, 400), (600, 400)])) {
    expect -0.05 < distance(span.from.at, span.to.at) - F64(span.length) < 1.0
  }
}
