import ./plan { Plan }

test "track that follows a guide stays within a meter and a half of the ground" {
  var drawn = Plan { mountain: :santa_rosa, gradient: each(20, 40, 60) }
  guide = guides_for(Survey(drawn))[0]
  for i in 5..guide.size by 5 { drawn = drawn.after(:insert(drawn.pegs.size, guide[i])) }

  rails = Survey(drawn).rails
  expect rails.length() > 700
  for i in 0..rails.spans.size { expect rails.depth(i).abs() < 1500 }
  expect rails.end_height() - rails.heights[0] > 700 * drawn.gradient
}

test "a finished line needs no guides" {
  expect guides_for(Survey(Plan { mountain: :nevado, is_joined: true })).is_empty()
}

test "a guide crosses the gorge, with a gap where it would need a viaduct" {
  pegs = [plan.Peg { x: 850, y: 400 }, plan.Peg { x: 420, y: 330 }]
  guide = guides_for(Survey(Plan { mountain: :infiernillo, pegs }))[0]
  expect guide.any(at => at.x > 800.0) and not guide.any(at => 590.0 < at.x < 605.0)
}
