test "the shortest dead end sets the train, to the meter" {
  // The engine's 16 m and five wagons of 12 m make 76 m.
  expect most_wagons(:vicuna, [200, 76, 120], 40) == 5
  expect most_wagons(:vicuna, [200, 75, 120], 40) == 4
  expect train_length(:vicuna, 5) == 76
}

test "the engine sets the train when the dead ends are long, or there are none" {
  // At 4%, 9,000 kg of pull moves exactly 200 tonnes, of which the engine is 60.
  expect most_wagons(:vicuna, [200], 40) == 7
  expect most_wagons(:vicuna, [], 41) == 6
}

test "a dead end may have room for nothing but the engine" {
  expect most_wagons(:condor, [30], 20) == 0
}
