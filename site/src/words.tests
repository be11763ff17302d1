import ./rules/samples { plan_through }
import ./rules/track { Gradient }

fn with_long_stubs(gradient: Gradient) -> Survey {
  drawn = plan_through([(850, 400), (170, 270)], is_joined: true).after(:set_eased(true))
  Survey(drawn.after(:set_stub(0, 100)).after(:set_stub(1, 100)).after(:set_gradient(gradient)))
}

test "a train that's short for want of pull is blamed on the gradient" {
  expect arrival(with_long_stubs(50)).1 == "The mine wants 1 more. Post a gentler gradient."
}

test "a full train on a dear line is told how much to save" {
  line = with_long_stubs(40)
  expect arrival(line).1.starts_with("The line is ${(line.bill.total - 90_000).with_commas()} over")
}

test "the climb that's left is given as track at the posted gradient" {
  expect progress(50_010, 40).1.starts_with("That takes 1,251 m of track.")
  expect progress(0, 40).0 == "The rails are as high as the mine."
}

expect dollars_more(-1200) == "−$1,200"
expect [45, 0, -5, -45, 112].map(percent) == ["4.5%", "0.0%", "−0.5%", "−4.5%", "11.2%"]
