import ./profile { fit }
import ./samples { plan_in, spans_over }
import ./survey { Survey }

test "a volume is the area of its cross section times its length" {
  // 2 m deep is 5 m wide at the bottom and 9 m at the top. 2 m high is 5 m and 11 m.
  expect job_at(2000, 10) == Job { work: :cutting, quantity: 140 }
  expect job_at(-2000, 10) == Job { work: :embankment, quantity: 160 }
  expect job_at(500, 1).quantity == 3 and job_at(0, 10).quantity == 0
}

test "a cutting becomes a tunnel past 12 m, and an embankment a viaduct past 10 m" {
  expect job_at(12_000, 7) == Job { work: :cutting, quantity: 1428 }
  expect job_at(12_001, 7) == Job { work: :tunnel, quantity: 7 }
  expect job_at(-10_000, 7) == Job { work: :embankment, quantity: 1400 }
  expect job_at(-10_001, 7) == Job { work: :viaduct, quantity: 7 }
}

test "each span is charged to its kind of work and to its section" {
  spans =
    spans_over([1000, 3000, 1000, 39_000]) + spans_over([-2000, -2000, -38_000], section: :stub(1))
  bill = price(fit(spans, 40, 0, none, [0, 0, 0, 0, 0]))

  expect bill.items.get(:cutting) == Item { quantity: 280, cost: 840 }
  expect bill.items.get(:tunnel) == Item { quantity: 10, cost: 7000 }
  expect bill.items.get(:embankment) == Item { quantity: 160, cost: 160 }
  expect bill.items.get(:viaduct) == Item { quantity: 10, cost: 5000 }
  expect bill.items.get(:rails) == Item { quantity: 50, cost: 1000 }
  expect bill.accounts.values() == [8440, 5560]
  expect bill.total == 14_000
}

test "no track costs nothing" { expect price(fit([], 40, 0, none, [])).total == 0 }

// Level rails, with one span of 10 m at each depth. Each is a leg of its own.
fn price_at(depths: [Int]) -> Bill {
  var spans = List<track.Span>()
  for i, depth in depths {
    spans.append(spans_over([depth, depth], section: :leg(i + 1)))
  }

  price(fit(spans, 40, 0, none, List.filled(spans.size, 0)))
}

test "spoil is carried either way, and the earth that's still lacking is put down to no section" {
  // A cutting of 140 m³ comes before or after an embankment of 160 m³.
  (depths, costs) = each(([2000, -2000], [620, 360, 20]), ([-2000, 2000], [360, 620, 20]))
  bill = price_at(depths)
  expect bill.item(:bought_earth) == Item { quantity: 20, cost: 20 }
  expect bill.accounts.keys() == [:section(:leg(1)), :section(:leg(2)), :bought_earth]
  expect bill.accounts.values() == costs and bill.total == 1000
}

test "earth is bought from the first cubic meter that's lacking, and spare spoil earns nothing" {
  (depth, spoil, bought) = each((2207, 159, 1), (2217, 160, 0), (2228, 161, 0))
  bill = price_at([depth, -2000])
  expect bill.item(:cutting).quantity == spoil and bill.item(:bought_earth).quantity == bought
  expect bill.total == 3 * spoil + 160 + bought + 400
}

test "tunnels give no spoil, and viaducts need none" {
  expect price_at([12_001, -2000]).item(:bought_earth).quantity == 160
  expect price_at([-10_001]).item(:bought_earth).quantity == 0
}

test "a line buys the earth that its cuttings don't give" {
  // The quantities are of cuttings, embankments and bought earth.
  (text, quantities, total) = each(
    ("santa_rosa.40.open.850-400-60", [1037, 2320, 1283], 21_214),
    ("santa_rosa.20.open.850-400-60", [5145, 2658, 0], 32_593),
    ("santa_rosa.40.open.300-250-60", [6044, 0, 0], 159_812),
    ("nevado.60.open.450-370-60.270-530-60", [8911, 13_841, 4930], 164_124),
    ("santa_rosa.50.open.820-430-60.400-380-60", [1036, 2685, 1649], 30_942),
  )
  bill = Survey(plan_in(text)).bill
  expect [Work.cutting, :embankment, :bought_earth].map(work => bill.item(work).quantity)
    == quantities
  expect bill.total == total
}
