import ./geometry { distance }
import ./samples {
  FewPegs, careful_line, drawn, hooked_line, horseshoe_line, open_zigzag_line, plan_in,
  plan_through, winding, zigzag_line,
}
import ./track { Gradient }

test "a line is accepted once it's joined to the mine" {
  expect Survey(plan_in(open_zigzag_line)).verdict == :unfinished
  expect Survey(plan_in(open_zigzag_line)).stars() == 0

  survey = Survey(plan_in(zigzag_line))
  expect survey.verdict == :accepted and survey.wagons == 3
  expect survey.meets(:reach_the_mine) and not survey.meets(:carry_enough)
}

test "a straight line is refused, with the track that it lacks" {
  survey = Survey(plan_through([], is_joined: true))
  needed = (survey.mine_height - survey.rails.heights[0]).ceil_div(40)
  expect survey.verdict == :too_short(needed - 764) and survey.stars() == 0
}

test "a line that's long enough is refused if it crosses itself" {
  plan = plan_through([(900, 400), (200, 300), (700, 540)], is_joined: true)
  expect Survey(plan).verdict is :collides(_)
}

test "any line keeps the rules, as measured on the map" (
  mountain: Mountain,
  pegs: FewPegs,
  gradient: Gradient,
  is_eased: Bool,
) {
  set_time_limit(120s)
  survey = Survey(drawn(mountain, pegs, gradient).after(:set_eased(is_eased)))
  spans = survey.rails.spans
  expect spans[0].from.at == mountain.station() and spans.last()?.to.at == mountain.mine()

  var rooms = List<Int>()
  for i, stub in survey.stubs {
    level = spans.filter(span => span.section == :stub(i + 1))
    rooms.push(level.sum(span => Int(span.length)))
    expect distance(stub.switch, level[level.size - 1].to.at).is_near(F64(rooms[i]), 1e-6)
  }

  expect_posted_gradient(survey)
  for i in 0..spans.size { expect plain_climb(survey.rails, i) <= gradient }
  expect_longest_train(survey, rooms)
}

// Couples on wagons one at a time, until the next wouldn't fit, or wouldn't move on the level or on
// some span.
fn expect_longest_train(survey: Survey, rooms: [Int]) {
  curves = plain_curves(survey.rails.spans)
  efforts = List.filled_by(curves.size, i => plain_climb(survey.rails, i) + curves[i])
  engine = survey.plan.mountain.engine
  var next = 1
  while rooms.all(room => engine.length + 12 * next <= room)
      and (efforts + [0]).all(effort => (engine.tonnes + 20 * next) * (5 + effort) <= engine.pull) {
    next += 1
  }

  expect survey.wagons == next - 1
  expect survey.rails.ruling_span() == efforts.find(efforts.max() else 0)
}

test "a winding line takes the most wagons that can be pulled round every curve" (
  seed: Int,
  is_eased: Bool,
) {
  survey = Survey(winding(seed).after(:set_eased(is_eased)))
  expect_longest_train(survey, survey.stubs.map(stub => Int(stub.length)))
}

// Measures straight from post to post, and takes no notice of the lengths that were recorded.
fn expect_posted_gradient(survey: Survey) {
  for i, span in survey.rails.spans {
    rise = F64((survey.rails.heights[i + 1] - survey.rails.heights[i]).abs())
    expect rise <= F64(survey.plan.gradient) * (distance(span.from.at, span.to.at) + 1e-6)
  }
}

test "the tight curve beside a switch is no steeper than is posted" {
  pegs =
    "885-402-200.557-332-159.501-373-200.229-259-126.100-274-30.136-227-121.536-222-81.559-165-30"
  survey = Survey(plan_in("infiernillo.44.joined.{pegs}"))

  // The curve turns 61° at one post, so the line is refused, but its rails are laid all the same.
  expect survey.verdict is :kinked(_) and survey.rails.end_height() == survey.mine_height
  expect_posted_gradient(survey)
}

test "no winding line is steeper than is posted" (seed: Int, is_eased: Bool) {
  expect_posted_gradient(Survey(winding(seed).after(:set_eased(is_eased))))
}

// Each span's curve, by a compass. This is the rule in its own words, and shares no code with it.
fn plain_curves(spans: [Span]) -> List<Int> {
  bearings = spans.map(span => {
    (span.to.at.y - span.from.at.y).atan2(span.to.at.x - span.from.at.x).to_degrees()
  })

  var curves = List.filled(spans.size, 0)
  for i in 1..spans.size {
    if spans[i].section is :stub(_) or spans[i].section != spans[i - 1].section { continue }
    swing = (bearings[i] - bearings[i - 1]).abs()
    while curves[i - 1] < 60 and min(swing, 360.0 - swing) >= F64(curves[i - 1]) + 0.5 {
      curves[i - 1] += 1
    }
  }

  curves
}

fn plain_climb(rails: Profile, i: Int) -> Int {
  meters = (distance(rails.spans[i].from.at, rails.spans[i].to.at) + 1e-7).to_int_clamped()
  var climb = -100
  while rails.heights[i + 1] - rails.heights[i] > climb * meters { climb += 1 }
  climb
}

fn eased(plan: Plan) -> Survey { Survey(Plan { ..plan, is_eased: true }) }

test "easing moves nothing on the map, and keeps each effort to the gradient or else doesn't climb" (
  seed: Int,
) {
  plan = winding(seed)
  rails = eased(plan).rails
  expect rails.spans == Survey(plan).rails.spans
  for i, curve in plain_curves(rails.spans) {
    climb = plain_climb(rails, i)
    expect if curve < plan.gradient { climb + curve <= plan.gradient } else { climb <= 0 }
  }
}

test "a line costs less without easing, and with it rules at its posted gradient" {
  (text, ruling, cost, eased_cost) = each(
    (careful_line, 53, 55_172, 56_316),
    (horseshoe_line, 63, 66_570, 82_505),
    (hooked_line, 112, 508_411, 546_697),
  )
  plan = plan_in(text)
  (plain, gentle) = (Survey(plan), eased(plan))
  expect plain.verdict == :accepted and gentle.verdict == :accepted
  expect (plain.rails.ruling_gradient(), plain.bill.total) == (ruling, cost)
  expect gentle.rails.ruling_gradient() == plan.gradient and gentle.bill.total == eased_cost
}

test "easing makes a short line shorter still, and a curve sharper than the gradient doesn't climb" {
  plan = plan_in(hooked_line).after(:set_gradient(45))
  expect Survey(plan).verdict == :too_short(184) and eased(plan).verdict == :too_short(229)

  rails = eased(plan).rails
  hook = plain_curves(rails.spans).find(52) else panic("there's no such curve")
  expect rails.heights[hook + 1] == rails.heights[hook]
  expect rails.ruling_span() == hook and rails.ruling_gradient() == 52
}
