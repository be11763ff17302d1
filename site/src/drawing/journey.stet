// Where the train is at each moment of its climb. Its position is a Mark's `across`, in which the
// engine is always at the high end of the train, whichever way it's going.
import ../rules/geometry { Point, heading }
import ../rules/survey { Survey }
import ../rules/track { Section }
import ../rules/train { Engine, train_length, wagon_length }
import ./stretches { Mark, Stretch, stretches_of }

// Nobody would wait for a real train, so this one covers 70 m in a second.
const top_speed = 70.0
const seconds_to_top_speed = 1.5
const seconds_at_rest = 0.8

// One run between stops. `marks` is the track that it can use, in order of `across`, and the middle
// of the train goes from `from` to `to`.
data Move { marks: List<Mark>, from: F64, to: F64 }

pub type Journey { moves: List<Move>, engine: Engine, wagons: Int }

pub fn Journey.new(line: Survey) -> Journey {
  proved require line.verdict is :accepted

  // The train that sets out is the one that the survey allows, and all of it is in every snapshot.
  claim result.wagons == line.wagons and result.engine == line.plan.mountain.engine

  pieces = stretches_of(line.rails)
  engine = line.plan.mountain.engine
  half_train = F64(train_length(engine, line.wagons)) / 2.0
  var moves = List<Move>()
  var from = half_train
  for number in 1..=line.stubs.size + 1 {
    leg = marks_of(pieces, :leg(number))
    stub = marks_of(pieces, :stub(number))
    end = leg[leg.size - 1].across

    // The train stops in the middle of a dead end, or with its nose at the mine.
    to = match stub.last() {
      some(buffer) => (end + buffer.across) / 2.0
      none => end - half_train * (end - leg[0].across).sign()
    }

    var marks = marks_of(pieces, :stub(number - 1)) + leg + stub
    marks.sort_with((a, b) => a.across < b.across)
    moves.push(Move { marks, from, to })
    from = to
  }

  Journey { moves, engine, wagons: line.wagons }
}

fn marks_of(pieces: [Stretch], section: Section) -> List<Mark> {
  pieces.filter(piece => piece.section == section).flat_map(piece => piece.marks)
}

pub fn Journey.seconds(self) -> F64 {
  var seconds = 0.0
  for move in @moves { seconds += move.seconds() }
  seconds
}

fn Move.seconds(self) -> F64 {
  seconds_at_rest + seconds_to_top_speed + (@to - @from).abs() / top_speed
}

// Braking takes away just what speeding up gave, so it's the same curve, begun later.
fn Move.position(self, seconds: F64) -> F64 {
  moving = seconds - seconds_at_rest
  braking = moving - (@to - @from).abs() / top_speed
  @from + (@to - @from).sign() * (meters_from_rest(moving) - meters_from_rest(braking))
}

fn meters_from_rest(seconds: F64) -> F64 {
  gaining = seconds.clamp(0.0, seconds_to_top_speed)
  cruising = max(seconds - seconds_to_top_speed, 0.0)
  top_speed * (gaining * gaining / (2.0 * seconds_to_top_speed) + cruising)
}

// `at` and `facing` are on the map, and the rest are as it's seen from the side.
pub data Vehicle { at: Point, facing: Point, across: F64, altitude: F64, slope: F64 }

pub data Snapshot { leg: Int, middle: Vehicle, engine: Vehicle, wagons: List<Vehicle> }

pub fn Journey.snapshot(self, seconds: F64) -> Snapshot {
  claim result.wagons.size == @wagons

  var index = 0, left = seconds
  while index < @moves.size - 1 and left >= @moves[index].seconds() {
    left -= @moves[index].seconds()
    index += 1
  }

  move = @moves[index]
  middle = move.position(left)
  nose = middle + F64(train_length(@engine, @wagons)) / 2.0
  Snapshot {
    leg: index + 1,
    middle: move.vehicle_at(middle),
    engine: move.vehicle_at(nose - F64(@engine.length) / 2.0),
    wagons: List.filled_by(@wagons, i => {
      move.vehicle_at(nose - F64(train_length(@engine, i)) - F64(wagon_length) / 2.0)
    }),
  }
}

const wheelbase = 7.0

fn Move.vehicle_at(self, across: F64) -> Vehicle {
  (back, low) = @rails_at(across - wheelbase / 2.0)
  (front, high) = @rails_at(across + wheelbase / 2.0)
  Vehicle {
    at: back.mix(front, 0.5),
    facing: heading(back, front),
    across,
    altitude: (low + high) / 2.0,
    slope: (high - low) / wheelbase,
  }
}

// Their place on the map, and their altitude.
fn Move.rails_at(self, across: F64) -> (Point, F64) {
  next = @marks.partition_point(mark => mark.across <= across)
  (before, after) = (@marks[next - 1], @marks[next])
  share = (across - before.across) / (after.across - before.across)
  (before.at.mix(after.at, share), before.rails + (after.rails - before.rails) * share)
}
