test "the shortest dead end sets the train, to the meter" {
  // The engine's 16 m and five wagons of 12 m make 76 m.
  expect most_wagons(:vicuna, [200, 76, 120], 40) == 5
  expect most_wagons(:vicuna, [200, 75, 120], 40) == 4
  expect train_length(:vicuna, 5) == 76
}

test "the engine sets the train when the dead ends are long, or there are none" {
  // At 4%, 9,000 kg of pull moves exactly 200 tonnes, of which the engine is 60.
  expect most_wagons(:vicuna, [200], 40) == 7
  expect most_wagons(:vicuna, [], 41) == 6
}

test "a dead end may have room for nothing but the engine" {
  expect most_wagons(:condor, [30], 20) == 0
}

// The claims share these with the code, so they're written out again here, from README.md.
table published(engine: Engine) -> (Int, Int, Int) {
  :vicuna => (16, 60, 9000)
  :puma   => (20, 80, 11_500)
  :condor => (24, 120, 16_000)
}

test "each engine has its published figures, and takes the wagons that they allow" {
  engine = each(Engine.all)
  (length, tonnes, pull) = published(engine)
  expect (engine.length, engine.tonnes, engine.pull) == (length, tonnes, pull)

  for effort in 0..=120 {
    wagons = most_wagons(engine, [], effort)
    load = tonnes + 20 * wagons
    expect wagons >= 0 and load * (5 + effort) <= pull < (load + 20) * (5 + effort)
  }

  for room in 30..=200 {
    wagons = most_wagons(engine, [room], 0)
    expect length + 12 * wagons <= room < length + 12 * (wagons + 1)
  }
}
