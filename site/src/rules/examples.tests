import ./samples { careful_line, plan_in }
import ./survey { Survey }
import ./track { Gradient, StubLength }

test "each example earns just its first star" {
  expect Survey(example_for(each(Mountain.all))).stars() == 1
}

// Each of these keeps to its budget, and has room for all the wagons that are wanted. But none is
// eased, so the drag of its curves leaves the engine short of pull.
fn uneased_plan(mountain: Mountain) -> Plan {
  match mountain {
    :santa_rosa => plan_in(careful_line)
    :infiernillo => joined(mountain, 42, 116, [
      (884, 397), (552, 336), (496, 375), (232, 254), (102, 275), (141, 232), (531, 222),
      (563, 165),
    ])
    :nevado => joined(mountain, 45, 144, [
      (614, 428), (519, 457), (344, 380), (262, 368), (313, 342), (534, 392), (575, 396),
      (632, 317), (815, 300), (667, 262), (590, 306), (555, 329), (318, 220), (185, 255),
      (133, 203), (194, 243), (318, 182), (377, 206), (518, 232), (558, 231), (631, 136),
      (686, 142), (625, 124), (549, 196), (508, 197),
    ])
  }
}

fn joined(mountain: Mountain, gradient: Gradient, stub: StubLength, places: [(Int, Int)]) -> Plan {
  Plan { mountain, pegs: places.map(((x, y)) => Peg { x, y, stub }), is_joined: true, gradient }
}

const infiernillo_line = "infiernillo.42e.joined.884-386-116.844-376-116.761-371-116.662-358-116.628-335-116.629-288-116.595-266-116.559-284-116.553-333-116.486-366-116.437-334-116.315-287-116.277-259-116.138-251-116.101-268-116.135-244-116.202-228-116.253-216-116.345-222-116.494-221-116.538-213-116.562-162-116"
const nevado_line = "nevado.45e.joined.146-403-144.207-400-144.265-380-144.313-354-144.390-375-144.463-382-144.535-410-144.582-400-144.629-342-144.856-313-144.811-308-144.740-294-144.703-265-144.663-281-144.609-295-144.586-328-144.549-344-144.481-294-144.400-278-144.337-229-144.166-267-144.130-228-144.173-260-144.327-194-144.394-223-144.461-233-144.552-252-144.582-220-144.637-149-144.677-154-144.737-171-144.791-165-144.745-162-144.690-142-144.644-118-144.593-146-144.552-202-144.512-198-144"

fn three_star_plan(mountain: Mountain) -> Plan {
  match mountain {
    :santa_rosa => plan_in(careful_line).after(:set_eased(true))
    :infiernillo => plan_in(infiernillo_line)
    :nevado => plan_in(nevado_line)
  }
}

test "every contract can be met" {
  (mountain, wagons, cost) =
    each((Mountain.santa_rosa, 6, 56_316), (:infiernillo, 8, 153_838), (:nevado, 10, 203_462))
  line = Survey(three_star_plan(mountain))
  expect line.stars() == 3 and (line.wagons, line.bill.total) == (wagons, cost)
}

test "a good line that isn't eased lacks only its wagons" {
  line = Survey(uneased_plan(each(Mountain.all)))
  expect line.stars() == 2 and not line.meets(:carry_enough)
}

test "El Nevado's uneased line takes 5 wagons, and is too short to be eased" {
  plan = uneased_plan(:nevado)
  expect Survey(plan).wagons == 5
  expect Survey(plan.after(:set_eased(true))).verdict == :too_short(200)
}

test "the larger engines lose a wagon when their three-star lines are posted 0.1% steeper" {
  (puma, condor) = (three_star_plan(:infiernillo), three_star_plan(:nevado))
  expect Survey(puma).wagons == 8 and Survey(puma.after(:set_gradient(43))).wagons == 7
  expect Survey(condor).wagons == 10 and Survey(condor.after(:set_gradient(46))).wagons == 9
}
