import ./profile { fit }
import ./samples { spans_over }

test "a volume is the area of its cross section times its length" {
  // 2 m deep is 5 m wide at the bottom and 9 m at the top. 2 m high is 5 m and 11 m.
  expect job_at(2000, 10) == Job { work: :cutting, quantity: 140 }
  expect job_at(-2000, 10) == Job { work: :embankment, quantity: 160 }
  expect job_at(500, 1).quantity == 3 and job_at(0, 10).quantity == 0
}

test "a cutting becomes a tunnel past 12 m, and an embankment a viaduct past 10 m" {
  expect job_at(12_000, 7) == Job { work: :cutting, quantity: 1428 }
  expect job_at(12_001, 7) == Job { work: :tunnel, quantity: 7 }
  expect job_at(-10_000, 7) == Job { work: :embankment, quantity: 1400 }
  expect job_at(-10_001, 7) == Job { work: :viaduct, quantity: 7 }
}

test "each span is charged to its kind of work and to its section" {
  spans =
    spans_over([1000, 3000, 1000, 39_000]) + spans_over([-2000, -2000, -38_000], section: :stub(1))
  bill = price(fit(spans, 40, 0, none, [0, 0, 0, 0, 0]))

  expect bill.items.get(:cutting) == Item { quantity: 280, cost: 840 }
  expect bill.items.get(:tunnel) == Item { quantity: 10, cost: 7000 }
  expect bill.items.get(:embankment) == Item { quantity: 160, cost: 320 }
  expect bill.items.get(:viaduct) == Item { quantity: 10, cost: 5000 }
  expect bill.items.get(:rails) == Item { quantity: 50, cost: 1000 }
  expect bill.sections.values() == [8440, 5720]
  expect bill.total == 14_160
}

test "no track costs nothing" { expect price(fit([], 40, 0, none, [])).total == 0 }
