import ./survey { Survey }
import ./track { Gradient, StubLength }

test "each example earns just its first star" {
  expect Survey(example_for(each(Mountain.all))).stars() == 1
}

fn three_star_plan(mountain: Mountain) -> Plan {
  match mountain {
    :santa_rosa => joined(mountain, 45, 88, [
      (676, 388), (836, 389), (675, 321), (429, 330), (268, 276), (416, 277), (614, 192),
    ])
    :infiernillo => joined(mountain, 42, 116, [
      (884, 397), (552, 336), (496, 375), (232, 254), (102, 275), (141, 232), (531, 222),
      (563, 165),
    ])
    :nevado => joined(mountain, 45, 144, [
      (614, 428), (519, 457), (344, 380), (262, 368), (313, 342), (534, 392), (575, 396),
      (632, 317), (815, 300), (667, 262), (590, 306), (555, 329), (318, 220), (185, 255),
      (133, 203), (194, 243), (318, 182), (377, 206), (518, 232), (558, 231), (631, 136),
      (686, 142), (625, 124), (549, 196), (508, 197),
    ])
  }
}

fn joined(mountain: Mountain, gradient: Gradient, stub: StubLength, places: [(Int, Int)]) -> Plan {
  Plan { mountain, pegs: places.map(((x, y)) => Peg { x, y, stub }), is_joined: true, gradient }
}

test "every contract can be met" {
  expect Survey(three_star_plan(each(Mountain.all))).stars() == 3
}

test "the larger engines lose a wagon when their three-star lines are posted 0.1% steeper" {
  (puma, condor) = (three_star_plan(:infiernillo), three_star_plan(:nevado))
  expect Survey(puma).wagons == 8 and Survey(puma.after(:set_gradient(43))).wagons == 7
  expect Survey(condor).wagons == 10 and Survey(condor.after(:set_gradient(46))).wagons == 9
}
