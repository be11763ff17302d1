const one_peg = Plan { mountain: :santa_rosa, pegs: [Peg { x: 400, y: 450, stub: 90 }] }

test "a peg that's moved off the map stays on it, and keeps its dead end" {
  expect one_peg.after(:move(0, point(5000.0, -9.0))).pegs == [Peg { x: 970, y: 30, stub: 90 }]
}

test "a peg has to be 40 m from its neighbors, the station and the mine" {
  expect one_peg.after(:insert(1, point(440.0, 450.0))).pegs.size == 2
  expect one_peg.after(:insert(1, point(439.0, 450.0))) fails Refusal.too_close
  expect one_peg.after(:move(0, point(140.0, 490.0))) fails Refusal.too_close

  at_the_mine = one_peg.after(:move(0, point(810.0, 160.0)))
  expect at_the_mine.after(:set_joined(true)) fails Refusal.too_close
}

test "a peg can't be removed if its neighbors would then be too close" {
  there_and_back = one_peg.after(:insert(1, point(130.0, 470.0)))
  expect there_and_back.after(:remove(0)) fails Refusal.too_close
}

test "there's room for 80 pegs" {
  var plan = Plan { mountain: :santa_rosa }
  for i in 0..80 {
    plan = plan.after(:insert(i, point(F64(300 + i % 2 * 100), 300.0)))
  }

  expect plan.after(:insert(80, point(700.0, 300.0))) fails Refusal.too_many_pegs
}

test "a plan that breaks those rules can't be read" {
  text = json.encode(one_peg)
  expect json.try_decode<Plan>(text) == one_peg
  expect json.try_decode<Plan>(text.replace("400", "130").replace("450", "480")) is none
  expect json.try_decode<Plan>(text.replace(`"gradient":40`, `"gradient":90`)) is none
}

test "easing starts off, and lasts through every other change" {
  expect not one_peg.is_eased
  change = each(
    Change.insert(1, point(600.0, 400.0)),
    :move(0, point(500.0, 400.0)),
    :remove(0),
    :set_stub(0, 100),
    :set_joined(true),
    :set_gradient(50),
    :clear,
  )
  expect one_peg.after(:set_eased(true)).after(change).is_eased
}
