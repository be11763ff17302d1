import random
import ./reading { numbers_in }
import ./rules/examples { example_for }
import ./rules/geometry { map_width, point }
import ./rules/plan { Plan }
import ./rules/samples { careful_line, hooked_line, plan_in, zigzag_line }
import ./rules/track { Gradient, longest_stub }
import ./rules/train { wagons_that_fit }

fn with_long_stubs(gradient: Gradient) -> Survey {
  drawn = plan_in(zigzag_line).after(:set_eased(true))
  Survey(drawn.after(:set_stub(0, 100)).after(:set_stub(1, 100)).after(:set_gradient(gradient)))
}

test "a train that's short for want of pull is blamed on the gradient" {
  expect arrival(with_long_stubs(50)).1 == "The mine wants 1 more. Post a gentler gradient."
}

test "it's blamed on the curves if they take the ruling gradient past the posted one" {
  expect arrival(Survey(plan_in(careful_line))).1
    == "The mine wants 2 more. Ease the gradient on curves."
}

test "once they're eased, it's blamed on a curve only if that drags by more than is posted" {
  // With its first peg moved, its sharpest curve is of 53°. Its dead ends fit 7 wagons.
  var plan = plan_in(hooked_line.replace("-60", "-100")).after(:set_eased(true))
  plan = plan.after(:move(0, point(800.0, 400.0)))
  (at_its_drag, below_it) =
    (Survey(plan.after(:set_gradient(53))), Survey(plan.after(:set_gradient(52))))
  expect at_its_drag.verdict == :accepted and below_it.verdict == :accepted
  expect at_its_drag.rails.ruling_gradient() == 53 and below_it.rails.ruling_gradient() == 53
  expect arrival(at_its_drag).1 == "The mine wants 2 more. Post a gentler gradient."
  expect arrival(below_it).1 == "The mine wants 2 more. Widen the marked curve."
}

test "a dead end is blamed only if it fits fewer wagons than the engine pulls round the curves" {
  // The engine pulls 5 on this line, and 76 m is just enough for those.
  drawn = plan_in(zigzag_line)
  roomy = drawn.after(:set_stub(0, 76)).after(:set_stub(1, 76))
  expect arrival(Survey(drawn)).1 == "The mine wants 3 more. Lengthen the shortest dead end."
  expect arrival(Survey(roomy)).1 == "The mine wants 1 more. Ease the gradient on curves."
}

test "a full train on a dear line is told how much to save" {
  line = with_long_stubs(40)
  expect arrival(line).1.starts_with("The line is ${(line.bill.total - 90_000).with_commas()} over")
}

test "the climb that's left is given as track at the posted gradient" {
  expect progress(50_010, 40).1.starts_with("That takes 1,251 m of track.")
  expect progress(0, 40).0 == "The rails are as high as the mine."
}

test "the headline rounds to the nearest meter, above the mine and below it" {
  rise_left = each(-24_499, -1500, -1499, -500, -499, 0, 499, 500, 1499, 1500, 50_010)
  expect_true_headline(rise_left)
}

test "the headline is true at any height" (rise_left: i32) { expect_true_headline(rise_left) }

fn expect_true_headline(rise_left: Int) {
  (headline, detail) = progress(rise_left, 40)
  meters_off = numbers_in(headline.replace(",", "").replace(".", "")).first()?.to_int() else 0
  expect meters_off * 1000 - 500 <= rise_left.abs() < meters_off * 1000 + 500
  expect headline.ends_with("above the mine.") == (rise_left <= -500)
  expect headline.ends_with("still to climb.") == (rise_left >= 500)
  expect detail.ends_with("Click the mine to finish.")
}

// An example with dead ends of any length, some of them pushed out to the map's edge.
fn crowded(seed: Int) -> Plan {
  var rng = random.new(seed)
  var plan = example_for(Mountain.all[rng.below(3)])
  for stub in Survey(plan).stubs {
    plan = plan.after(:set_stub(stub.peg, rng.between(30, 130)))
    if rng.chance(0.6) { continue }
    gap = F64(rng.between(30, 110))
    x = if stub.direction.x < 0.0 { gap } else { F64(map_width) - gap }
    plan = plan.after(:move(stub.peg, point(x, stub.switch.y))) catch _ { continue }
  }

  plan
}

test "a dead end is to be lengthened only if that would gain a wagon, and otherwise moved" {
  set_time_limit(120s)
  var lengthened = 0, moved = 0, moved_later_one = 0
  for seed in 0..150 {
    line = Survey(crowded(seed))
    remark = arrival(line).1
    if not remark.contains("dead end") { continue }

    // Take the advice as far as it can be taken.
    var stretched = copy line.plan
    for stub in line.stubs {
      stretched = stretched.after(:set_stub(stub.peg, longest_stub))
    }

    fits =
      Survey(stretched).stubs.map(stub => wagons_that_fit(line.plan.mountain.engine, stub.length))
    if fits.find_where(wagons => wagons <= line.wagons) is some(i) {
      expect remark.ends_with("more. Move dead end {i + 1} away from the map's edge.")
      moved += 1
      if i > 0 { moved_later_one += 1 }
    } else {
      expect remark.ends_with("more. Lengthen the shortest dead end.")
      lengthened += 1
    }
  }

  expect lengthened >= 10 and moved >= 10 and moved_later_one >= 5
}

// So it's only ever the map's edge that keeps a dead end from being as long as the mine wants.
expect Mountain.all.all(place => train_length(place.engine, place.wagons_wanted) <= longest_stub)

expect dollars_more(-1200) == "−$1,200"
expect [45, 0, -5, -45, 112].map(percent) == ["4.5%", "0.0%", "−0.5%", "−4.5%", "11.2%"]
