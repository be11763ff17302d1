// How many wagons can go up a line.
import ./track { StubLength, sharpest_curve, shortest_stub, steepest_gradient }

pub const wagon_length = 12
pub const wagon_tonnes = 20

// The kilograms of pull that keep a tonne rolling on the level. Each millimeter a meter of effort
// takes one more.
const rolling_resistance = 5

pub table Engine | title: Str | length: Int | tonnes: Int | pull: Int {
  vicuna         | "Vicuña"   | 16          | 60          | 9000
  puma           | "Puma"     | 20          | 80          | 11_500
  condor         | "Cóndor"   | 24          | 120         | 16_000
}

// So the engine alone can climb any line, though it may have to leave every wagon behind.
claim every engine: Engine { engine.length <= shortest_stub }

// The greatest effort on a line, in millimeters a meter. At worst, that's the steepest climb on the
// sharpest curve, each of whose degrees drags like one more millimeter a meter.
pub type RulingGradient = Int where 0 <= it <= steepest_gradient + sharpest_curve

pub fn train_length(engine: Engine, wagons: Int) -> Int { engine.length + wagons * wagon_length }

pub fn wagons_that_fit(engine: Engine, stub: StubLength) -> Int {
  (stub - engine.length) / wagon_length
}

pub fn wagons_pulled(engine: Engine, ruling: RulingGradient) -> Int {
  (engine.pull / (rolling_resistance + ruling) - engine.tonnes) / wagon_tonnes
}

pub spec fn can_pull(engine: Engine, wagons: Int, effort: Int) -> Bool {
  (engine.tonnes + wagons * wagon_tonnes) * (rolling_resistance + effort) <= engine.pull
}

pub spec fn can_make_the_climb(
  engine: Engine,
  wagons: Int,
  stubs: [StubLength],
  ruling: Int,
) -> Bool {
  can_pull(engine, wagons, ruling)
    and every stub in stubs { engine.length + wagons * wagon_length <= stub }
}

pub fn most_wagons(engine: Engine, stubs: [StubLength], ruling: RulingGradient) -> Int {
  // The train never stalls, and never hangs out of a dead end.
  claim result >= 0 and can_make_the_climb(engine, result, stubs, ruling)

  // Any longer train would do one or the other.
  claim every more: Int {
    if more > result { not can_make_the_climb(engine, more, stubs, ruling) }
  }

  pulled = wagons_pulled(engine, ruling)
  shortest = stubs.min() else return pulled
  min(pulled, wagons_that_fit(engine, shortest))
}
