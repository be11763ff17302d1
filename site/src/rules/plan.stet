// What a person draws: pegs from the station toward the mine, and the gradient that they've posted.
import json { Json }
import ./geometry { Point, distance, map_height, map_width, point }
import ./mountains { Mountain }
import ./track { Gradient, StubLength, shortest_stub }

pub const most_pegs = 80

// If pegs could be closer than this, a few gentle bends would make a hairpin that no train could
// take, and nobody would need a zigzag.
pub const least_gap = 40.0

// Pegs stay far enough from the edge that a dead end always has room on the map.
const margin = shortest_stub

pub type Easting = Int where margin <= it <= map_width - margin
pub type Southing = Int where margin <= it <= map_height - margin

// `stub` only matters while the line reverses at this peg.
pub data Peg is Json { x: Easting, y: Southing, stub: StubLength = 60 }

pub fn peg_near(at: Point) -> Peg {
  Peg {
    x: at.x.round().to_int_clamped(margin, map_width - margin),
    y: at.y.round().to_int_clamped(margin, map_height - margin),
  }
}

pub fn Peg.place(self) -> Point { point(F64(@x), F64(@y)) }

pub data Plan {
  mountain: Mountain,
  pegs: List<Peg> = [],
  is_joined: Bool = false,
  gradient: Gradient = 40,
  // Whether the gradient is eased on curves.
  is_eased: Bool = false,
} where refusal_of(mountain, pegs, is_joined) is none

pub Plan is Json

pub type Refusal = too_close | too_many_pegs

pub fn refusal_of(mountain: Mountain, pegs: [Peg], is_joined: Bool) -> Refusal? {
  if pegs.size > most_pegs { return :too_many_pegs }
  corners = corners_of(mountain, pegs, is_joined)
  for i in 1..corners.size {
    if distance(corners[i - 1], corners[i]) < least_gap { return :too_close }
  }

  none
}

fn corners_of(mountain: Mountain, pegs: [Peg], is_joined: Bool) -> List<Point> {
  var corners = [mountain.station()] + pegs.map(peg => peg.place())
  if is_joined { corners.push(mountain.mine()) }
  corners
}

// The station, each peg, and the mine if the line has been joined to it.
pub fn Plan.corners(self) -> List<Point> { corners_of(@mountain, @pegs, @is_joined) }

// Where the line has got to.
pub fn Plan.railhead(self) -> Point { @corners().last() else panic("the station is a corner") }

pub fn Plan.is_blank(self) -> Bool { @pegs.is_empty() and not @is_joined }

pub type Change =
  | insert(peg: Int, at: Point)
  | move(peg: Int, to: Point)
  | remove(peg: Int)
  | set_stub(peg: Int, length: StubLength)
  | set_joined(Bool)
  | set_gradient(Gradient)
  | set_eased(Bool)
  | clear

// Fails with a Refusal if the plan can't be changed in that way.
pub fn Plan.after(self, change: Change) -> Plan {
  var pegs = @pegs, is_joined = @is_joined, gradient = @gradient, is_eased = @is_eased
  match change {
    :insert(peg, at) => pegs.insert(peg, peg_near(at))
    :move(peg, to) => pegs[peg] = Peg { ..peg_near(to), stub: pegs[peg].stub }
    :remove(peg) => _ = pegs.remove(peg)
    :set_stub(peg, length) => pegs[peg].stub = length
    :set_joined(joined) => is_joined = joined
    :set_gradient(posted) => gradient = posted
    :set_eased(eased) => is_eased = eased
    :clear => (pegs, is_joined) = ([], false)
  }

  if refusal_of(@mountain, pegs, is_joined) is some(refusal) { fail refusal }
  Plan { mountain: @mountain, pegs, is_joined, gradient, is_eased }
}
