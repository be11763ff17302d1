import ./survey { Survey }
import ./track { Gradient, StubLength }

test "each example earns just its first star" {
  expect Survey(example_for(each(Mountain.all))).stars() == 1
}

fn stars(mountain: Mountain, gradient: Gradient, stub: StubLength, places: [(Int, Int)]) -> Int {
  pegs = places.map(((x, y)) => Peg { x, y, stub })
  Survey(Plan { mountain, pegs, is_joined: true, gradient }).stars()
}

test "every contract can be met" {
  expect stars(:santa_rosa, 45, 88, [
    (676, 388), (836, 389), (675, 321), (429, 330), (268, 276), (416, 277), (614, 192),
  ]) == 3
  expect stars(:infiernillo, 42, 116, [
    (884, 397), (552, 336), (496, 375), (232, 254), (102, 275), (141, 232), (531, 222), (563, 165),
  ]) == 3
  expect stars(:nevado, 45, 144, [
    (614, 428), (519, 457), (344, 380), (262, 368), (313, 342), (534, 392), (575, 396), (632, 317),
    (815, 300), (667, 262), (590, 306), (555, 329), (318, 220), (185, 255), (133, 203), (194, 243),
    (318, 182), (377, 206), (518, 232), (558, 231), (631, 136), (686, 142), (625, 124), (549, 196),
    (508, 197),
  ]) == 3
}
