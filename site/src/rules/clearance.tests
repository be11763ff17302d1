import random
import ./alignment { Alignment }
import ./geometry { distance, point }
import ./plan { Peg, Plan }
import ./samples { FewPegs, drawn, plan_through, stray_span, winding }
import ./track { Post }

fn collision(places: [(Int, Int)]) -> Point? {
  find_collision(Alignment(plan_through(places)).spans)
}

test "legs may meet at a switch" {
  expect collision([(730, 430), (200, 350), (730, 270)]) is none
  expect collision([]) is none
}

test "a line can't cross itself" {
  at = collision([(600, 490), (400, 300), (400, 540)]) else panic("no collision was found")
  expect distance(at, point(400.0, 490.0)) < 15.0
}

test "legs can't cross just beyond their switch" {
  expect collision([(600, 490), (560, 480), (520, 505)]) is not none
}

test "a leg can't lie on top of the one before it" {
  expect collision([(600, 490), (200, 490)]) is not none
}

test "a dead end can't run into another leg" {
  expect collision([(700, 490), (500, 300), (400, 440), (300, 300)]) is not none
  expect collision([(700, 490), (500, 300), (400, 420), (300, 300)]) is none
}

test "legs can't cross exactly at a post" {
  expect collision([(560, 490), (600, 490), (560, 480), (480, 520)]) is not none
}

test "legs that leave their switch as one track may part without crossing" {
  expect collision([(600, 490), (550, 490), (510, each(450, 530))]) is none
}

test "a leg can't curl round to its own dead end" {
  curl = [(400, 300), (440, 319), (474, 296), (472, 255), (436, 236)]
  expect collision(curl + [(401, 258)]) is not none
  expect collision(curl) is none
}

test "a leg can't pass over the switch that it comes back to" {
  places = [
    (814, 550), (711, 550), (628, 487), (632, 446), (713, 408), (776, 450), (776, 499), (711, 538),
    (787, 534),
  ]
  spans = Alignment(Plan { mountain: :nevado, pegs: places.map(((x, y)) => Peg { x, y }) }).spans
  expect find_collision(spans) is not none
  expect_the_plain_answer(spans)
}

// The rest compares the sweep with a plain check of every pair, which shares no code with it.

fn gap_to(at: Point, span: Span) -> F64 {
  along = span.to.at - span.from.at
  share = ((at - span.from.at).dot(along) / along.dot(along)).clamp(0.0, 1.0)
  (span.from.at + along * share - at).length()
}

fn gap_between(a: Span, b: Span) -> F64 {
  (along_a, along_b) = (a.to.at - a.from.at, b.to.at - b.from.at)
  var places = [a.from.at, a.to.at] + List<Point>()
  if along_a.cross(along_b) != 0.0 {
    share = (b.from.at - a.from.at).cross(along_b) / along_a.cross(along_b)
    places.push(a.from.at + along_a * share.clamp(0.0, 1.0))
  }

  var gap = min(gap_to(b.from.at, a), gap_to(b.to.at, a))
  for at in places { gap = min(gap, gap_to(at, b)) }
  gap
}

fn clash(spans: [Span], earlier: Int, later: Int) -> Bool {
  (a, b) = (spans[earlier], spans[later])
  gap = gap_between(a, b)
  if gap >= 6.0 { return false }

  leg_between =
    spans[earlier..later].sum(span => if span.section is :leg(_) { Int(span.length) } else { 0 })
  match (a.section, b.section) {
    (first, second) if first == second => later > earlier + 1
    // A leg's last span may be short, so the one before it can be near the dead end too.
    (:leg(leg), :stub(stub)) if leg == stub => spans[earlier + 2].section == a.section
    (:stub(stub), :leg(leg)) if leg == stub + 1 => spans[later - 1].section == b.section
    // They may be close, and may leave the switch as one, but once apart they mustn't touch.
    (:leg(first), :leg(second)) if second == first + 1 and leg_between <= 200 =>
      gap < 1e-7 and gap_to(a.to.at, b) > 1e-7 and gap_to(b.from.at, a) > 1e-7
    else => true
  }
}

fn expect_the_plain_answer(spans: [Span]) {
  var places = List<Point>()
  for later in 0..spans.size {
    for earlier in 0..later {
      if clash(spans, earlier, later) {
        places.extend([spans[earlier].from.at, spans[later].from.at])
      }
    }
  }

  match find_collision(spans) {
    some(at) => expect places.has(at)
    none => expect places == []
  }
}

test "a winding line is refused just when some pair of its spans clash" (seed: u32) {
  set_time_limit(120s)
  for i in 0..10 {
    expect_the_plain_answer(Alignment(winding(Int(seed) * 10 + i)).spans)
  }
}

test "so is a line across the whole map" (pegs: FewPegs) {
  set_time_limit(120s)
  expect_the_plain_answer(Alignment(drawn(:santa_rosa, pegs, 40)).spans)
}

// A whole line usually clashes in several places, which would hide a sweep that stops too soon.
test "so are two spans by themselves, however they lie" (seed: Int) {
  var rng = random.new(seed)
  for _ in 0..1000 {
    expect_the_plain_answer([stray_span(:leg(1), edit rng), stray_span(:leg(3), edit rng)])
  }
}

test "so are three, where one that's clear mustn't hide the other two" (seed: Int) {
  var rng = random.new(seed)
  for _ in 0..1000 {
    expect_the_plain_answer([
      stray_span(:leg(1), edit rng),
      stray_span(:leg(3), edit rng),
      stray_span(:leg(5), edit rng),
    ])
  }
}
