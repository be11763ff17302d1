// Track for the rules' tests to work on.
import random
import ./alignment { Alignment }
import ./examples { example_for }
import ./geometry { Point, heading, point, step_at }
import ./link
import ./mountains { Mountain }
import ./plan { Peg, Plan }
import ./track { Gradient, Post, Section, Span }

// Spans of 10 m that run east over these heights of the ground.
pub fn spans_over(grounds: [Int], section: Section = :leg(1)) -> List<Span> {
  posts =
    List.filled_by(grounds.size, i => Post { at: point(F64(i) * 10.0, 0.0), ground: grounds[i] })
  List.filled_by(posts.size - 1, i => Span(section, posts[i], posts[i + 1]))
}

// Spans of 10 m on flat ground, which set out at these angles from east.
pub fn spans_heading(bearings: [F64], section: Section = :leg(1)) -> List<Span> {
  var spans = List<Span>(), at = point(0.0, 0.0)
  for degrees in bearings {
    next = at + step_at(degrees) * 10.0
    spans.push(span_between(section, at, next))
    at = next
  }

  spans
}

pub fn plan_through(places: [(Int, Int)], is_joined: Bool = false) -> Plan {
  Plan { mountain: :santa_rosa, pegs: places.map(((x, y)) => Peg { x, y }), is_joined }
}

pub fn plan_in(text: Str) -> Plan { link.decode(text) else panic("the link is damaged") }

// A plain line that's accepted, with a dead end at each of its pegs, and the same line before it's
// joined to the mine.
pub const zigzag_line = "santa_rosa.40.joined.850-400-60.170-270-60"
pub const open_zigzag_line = zigzag_line.replace("joined", "open")

// These three are on Santa Rosa, and aren't eased. The first has two zigzags and gentle curves, the
// second two horseshoes and no zigzag, and the third a curve of 52° beside a switch.
pub const careful_line = "santa_rosa.45.joined.676-388-88.836-389-88.675-321-88.429-330-88.268-276-88.416-277-88.614-192-88"
pub const horseshoe_line = "santa_rosa.45.joined.500-440-60.632-408-60.690-392-60.748-402-60.798-433-60.836-414-60.840-372-60.807-348-60.754-367-60.673-321-60.588-349-60.385-343-60.298-303-60.255-324-60.217-304-60.215-262-60.249-240-60.294-260-60.398-276-60.606-192-60"
pub const hooked_line = "santa_rosa.60.joined.472-332-60.162-315-60.297-250-60.320-200-60"

// A joined plan, with as many of the pegs as it allows.
pub fn drawn(mountain: Mountain, pegs: [Peg], gradient: Gradient) -> Plan {
  var plan = Plan { mountain, gradient, is_joined: true }
  for peg in pegs {
    plan = plan.after(:insert(0, peg.place())).after(:set_stub(0, peg.stub)) catch _ { continue }
  }

  plan
}

pub type FewPegs = List<Peg> where it.size <= 6

// An open line of short stretches, which bends as hard as it may and reverses now and then. Pegs
// that are scattered over the whole map hardly ever make a tight curve or a near miss.
pub fn winding(seed: Int) -> Plan {
  var rng = random.new(seed)
  var plan = Plan { mountain: Mountain.all[rng.below(3)], gradient: rng.between(20, 60) }
  var degrees = rng.below(360), side = 1
  for _ in 0..rng.between(2, 12) {
    if rng.chance(0.3) { side = -side }
    degrees += side * if rng.chance(0.3) { rng.between(60, 180) } else { 60 - rng.below(8).pow(2) }
    to = plan.railhead() + step_at(F64(degrees)) * F64(40 + rng.below(9).pow(2))
    (peg, stub) = (plan.pegs.size, rng.between(30, 200))
    plan = plan.after(:insert(peg, to)).after(:set_stub(peg, stub)) catch _ { continue }
  }

  plan
}

// An example whose legs run side by side for a while, at any one of its switches. They leave it
// within a few degrees of each other, which scattered pegs hardly ever do.
pub fn pinched(seed: Int) -> Plan {
  var rng = random.new(seed)
  example = example_for(Mountain.all[rng.below(3)])
  stubs = Alignment(example).stubs
  stub = stubs[rng.below(stubs.size)]
  (back, onward) = (example.corners()[stub.peg], example.corners()[stub.peg + 2])
  along = heading(stub.switch, back)
  aside = along.perpendicular() * along.cross(onward - stub.switch).sign()
  parting = stub.switch + along * F64(rng.between(45, 110)) + aside * F64(rng.between(1, 7))
  posted = Plan { ..example, gradient: rng.between(45, 60) }
  posted.after(:insert(stub.peg + 1, parting)) catch _ { posted }
}

pub fn span_between(section: Section, from: Point, to: Point) -> Span {
  Span(section, Post { at: from, ground: 0 }, Post { at: to, ground: 0 })
}

// A span that lies any way in a small square, and is often as long as a span can be.
pub fn stray_span(section: Section, edit rng: random.Rng) -> Span {
  from = point(rng.float(), rng.float()) * 35.0
  along = step_at(rng.float() * 360.0)
  length = if rng.chance(0.5) { 10.99 } else { 1.01 + rng.float() * 9.0 }
  span_between(section, from, from + along * length)
}
