fn rise(mountain: Mountain) -> F64 {
  mountain.terrain().altitude(mountain.mine()) - mountain.terrain().altitude(mountain.station())
}

test "every mine is too high for a straight line, even at the steepest gradient" {
  mountain = each(Mountain.all)
  expect rise(mountain) > 0.06 * 1.5 * (mountain.mine() - mountain.station()).length()
}

test "the gorge is far below both of its rims" {
  terrain = Mountain.infiernillo.terrain()
  for rim in [510.0, 690.0] {
    expect terrain.ground(point(rim, 200.0)) - terrain.ground(point(600.0, 200.0)) > 20_000
  }
}
