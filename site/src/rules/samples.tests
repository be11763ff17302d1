// Track for the rules' tests to work on.
import ./geometry { point }
import ./mountains { Mountain }
import ./plan { Peg, Plan }
import ./track { Gradient, Post, Section, Span }

// Spans of 10 m that run east over these heights of the ground.
pub fn spans_over(grounds: [Int], section: Section = :leg(1)) -> List<Span> {
  posts =
    List.filled_by(grounds.size, i => Post { at: point(F64(i) * 10.0, 0.0), ground: grounds[i] })
  List.filled_by(posts.size - 1, i => Span {
    section,
    length: 10,
    from: posts[i],
    to: posts[i + 1],
  })
}

pub fn plan_through(places: [(Int, Int)], is_joined: Bool = false) -> Plan {
  Plan { mountain: :santa_rosa, pegs: places.map(((x, y)) => Peg { x, y }), is_joined }
}

// A joined plan, with as many of the pegs as it allows.
pub fn drawn(mountain: Mountain, pegs: [Peg], gradient: Gradient) -> Plan {
  var plan = Plan { mountain, gradient, is_joined: true }
  for peg in pegs {
    plan = plan.after(:insert(0, peg.place())).after(:set_stub(0, peg.stub)) catch _ { continue }
  }

  plan
}

pub type FewPegs = List<Peg> where it.size <= 6
