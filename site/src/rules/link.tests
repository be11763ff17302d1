test "a plan reads back from its link" (drawn: Plan) { expect decode(encode(drawn)) == drawn }

test "a link can't get round the rules" {
  expect decode("nevado.45.joined.144-376-80") is not none
  expect decode(
    each(
      "",
      "everest.45.open",
      "nevado.61.open",
      "nevado.61e.open",
      "nevado.e.open",
      "nevado.45ee.open",
      "nevado.e45.open",
      "nevado.45.ajar",
      "nevado.45.joined.144-376",
      "nevado.45.joined.144-376-900",
      "nevado.45.joined.5000-376-80",
      "nevado.45.open.144-376-80.150-376-80",
    )
  ) is none
}

test "an e after the gradient means easing, and a link without one has none" {
  eased = Plan { mountain: :nevado, gradient: 45, is_eased: true }
  expect encode(eased) == "nevado.45e.open" and decode("nevado.45e.open") == eased
  expect decode("nevado.45.open") == Plan { ..eased, is_eased: false }
}
