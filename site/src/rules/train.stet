// How many wagons can go up a line.
import ./track { StubLength, shortest_stub }

pub const wagon_length = 12
pub const wagon_tonnes = 20

// The kilograms of pull that keep a tonne rolling on the level. Each millimeter a meter of gradient
// takes one more.
const rolling_resistance = 5

pub table Engine | title: Str | length: Int | tonnes: Int | pull: Int {
  vicuna         | "Vicuña"   | 16          | 60          | 9000
  puma           | "Puma"     | 20          | 80          | 11_500
  condor         | "Cóndor"   | 24          | 120         | 16_000
}

// So the engine alone can climb any line, though it may have to leave every wagon behind.
claim every engine: Engine { engine.length <= shortest_stub }

// The steepest climb on a line, in millimeters a meter.
pub type Climb = Int where 0 <= it <= 60

pub fn train_length(engine: Engine, wagons: Int) -> Int { engine.length + wagons * wagon_length }

pub fn wagons_that_fit(engine: Engine, stub: StubLength) -> Int {
  (stub - engine.length) / wagon_length
}

pub fn wagons_pulled(engine: Engine, climb: Climb) -> Int {
  (engine.pull / (rolling_resistance + climb) - engine.tonnes) / wagon_tonnes
}

pub spec fn can_make_the_climb(
  engine: Engine,
  wagons: Int,
  stubs: [StubLength],
  climb: Int,
) -> Bool {
  (engine.tonnes + wagons * wagon_tonnes) * (rolling_resistance + climb) <= engine.pull
    and every stub in stubs { engine.length + wagons * wagon_length <= stub }
}

pub fn most_wagons(engine: Engine, stubs: [StubLength], climb: Climb) -> Int {
  // The train never stalls, and never hangs out of a dead end.
  claim result >= 0 and can_make_the_climb(engine, result, stubs, climb)

  // Any longer train would do one or the other.
  claim every more: Int {
    if more > result { not can_make_the_climb(engine, more, stubs, climb) }
  }

  pulled = wagons_pulled(engine, climb)
  shortest = stubs.min() else return pulled
  min(pulled, wagons_that_fit(engine, shortest))
}
