import ./rules/geometry { point }
import ./rules/samples { careful_line, hooked_line, plan_in, plan_through }
import ./rules/track { Gradient }

fn with_long_stubs(gradient: Gradient) -> Survey {
  drawn = plan_through([(850, 400), (170, 270)], is_joined: true).after(:set_eased(true))
  Survey(drawn.after(:set_stub(0, 100)).after(:set_stub(1, 100)).after(:set_gradient(gradient)))
}

test "a train that's short for want of pull is blamed on the gradient" {
  expect arrival(with_long_stubs(50)).1 == "The mine wants 1 more. Post a gentler gradient."
}

test "it's blamed on the curves if they take the ruling gradient past the posted one" {
  expect arrival(Survey(plan_in(careful_line))).1
    == "The mine wants 2 more. Ease the gradient on curves."
}

test "once they're eased, it's blamed on a curve only if that drags by more than is posted" {
  // With its first peg moved, its sharpest curve is of 53°. Its dead ends fit 7 wagons.
  var plan = plan_in(hooked_line.replace("-60", "-100")).after(:set_eased(true))
  plan = plan.after(:move(0, point(800.0, 400.0)))
  (at_its_drag, below_it) =
    (Survey(plan.after(:set_gradient(53))), Survey(plan.after(:set_gradient(52))))
  expect at_its_drag.verdict == :accepted and below_it.verdict == :accepted
  expect at_its_drag.rails.ruling_gradient() == 53 and below_it.rails.ruling_gradient() == 53
  expect arrival(at_its_drag).1 == "The mine wants 2 more. Post a gentler gradient."
  expect arrival(below_it).1 == "The mine wants 2 more. Widen the marked curve."
}

test "a dead end is blamed only if it fits fewer wagons than the engine pulls round the curves" {
  // The engine pulls 5 on this line, and 76 m is just enough for those.
  drawn = plan_through([(850, 400), (170, 270)], is_joined: true)
  roomy = drawn.after(:set_stub(0, 76)).after(:set_stub(1, 76))
  expect arrival(Survey(drawn)).1 == "The mine wants 3 more. Lengthen the shortest dead end."
  expect arrival(Survey(roomy)).1 == "The mine wants 1 more. Ease the gradient on curves."
}

test "a full train on a dear line is told how much to save" {
  line = with_long_stubs(40)
  expect arrival(line).1.starts_with("The line is ${(line.bill.total - 90_000).with_commas()} over")
}

test "the climb that's left is given as track at the posted gradient" {
  expect progress(50_010, 40).1.starts_with("That takes 1,251 m of track.")
  expect progress(0, 40).0 == "The rails are as high as the mine."
}

expect dollars_more(-1200) == "−$1,200"
expect [45, 0, -5, -45, 112].map(percent) == ["4.5%", "0.0%", "−0.5%", "−4.5%", "11.2%"]
